.app {
  display: grid;
  grid-template: "header header header" auto "results main details" minmax(0, 1fr) / 344px minmax(0, 1fr) 300px;
  height: 100dvh;
}

header {
  grid-area: header;
  display: flex;
  align-items: center;
  gap: 6px;
  padding: 7px 12px;
  background: linear-gradient(100deg, #161c33 30%, #2b2660);
  color: #f3f4fb;
}

h1 { margin: 0; font-size: 1rem; white-space: nowrap; }

header p {
  flex: 1;
  margin: 0 0 0 10px;
  overflow: hidden;
  color: #b4badb;
  text-overflow: ellipsis;
  white-space: nowrap;
}

main { grid-area: main; }
aside { position: relative; overflow-y: auto; }
.results { grid-area: results; display: flex; flex-direction: column; border-right: 1px solid var(--border); }
.details { grid-area: details; display: flex; flex-direction: column; border-left: 1px solid var(--border); }
