.app {
  display: grid;
  grid-template: "header header header" auto "verdict main details" auto "results main details" minmax(0, 1fr) / 352px minmax(0, 1fr) 300px;
  height: 100dvh;
}

header {
  grid-area: header;
  display: flex;
  align-items: center;
  gap: 6px;
  padding: 7px 12px;
  background: linear-gradient(100deg, #161c33 30%, #2b2660);
  color: #f3f4fb;
}

h1 { margin: 0; font-size: 1rem; white-space: nowrap; }

header p {
  flex: 1;
  margin: 0 0 0 10px;
  overflow: hidden;
  color: #b4badb;
  text-overflow: ellipsis;
  white-space: nowrap;
}

main { grid-area: main; }
aside { position: relative; overflow-y: auto; }
.results { grid-area: results; display: flex; flex-direction: column; border-right: 1px solid var(--border); }
.details { grid-area: details; display: flex; flex-direction: column; border-left: 1px solid var(--border); }

/* In a narrower window the drawings come first, and the page scrolls down to the rest. */
@media (max-width: 1150px) {
  .app {
    grid-template: "header header" auto "verdict verdict" auto "main main" max(680px, 82dvh) "results details" auto / minmax(0, 1fr) minmax(0, 1fr);
    height: auto;
  }

  .details { border-left: 0; }
}

@media (max-width: 700px) {
  .app { grid-template: "header" auto "verdict" auto "main" 760px "details" auto "results" auto / minmax(0, 1fr); }
  header { gap: 0; padding-inline: 6px; }
  header p { display: none; }
  h1 { flex: 1; font-size: 0.9rem; white-space: normal; }
  .results { border-top: 1px solid var(--border); border-right: 0; }
}
