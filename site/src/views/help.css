h2 { outline: none; }
.standings { align-items: baseline; display: grid; gap: 0.35rem 1rem; grid-template-columns: auto 1fr; margin: 0; }
.standings dd { margin: 0; }
.keys { display: grid; grid-template-columns: repeat(auto-fit, minmax(11rem, 1fr)); column-gap: 2rem; }
footer { display: flex; justify-content: end; }
