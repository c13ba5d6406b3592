.files { display: grid; }
.files :global(button) { font-weight: 400; justify-content: start; }
hr { margin: 0.4rem 0; }
