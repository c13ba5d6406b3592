.judging {
  align-items: start;
  display: grid;
  gap: 1.75rem;
  grid-template-areas: "waiting middle table";
  grid-template-columns: 17.5rem minmax(0, 1fr) 17rem;
}

.middle { grid-area: middle; }
.waiting { grid-area: waiting; }
.table { grid-area: table; }

@media (max-width: 72rem) {
  .judging { grid-template-areas: "middle middle" "waiting table"; grid-template-columns: repeat(2, minmax(0, 1fr)); }
}

@media (max-width: 40rem) {
  .judging { grid-template-areas: "middle" "table" "waiting"; grid-template-columns: minmax(0, 1fr); }
}
