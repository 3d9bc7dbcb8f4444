#plan { background: var(--paper); cursor: grab; touch-action: none; }
#plan:focus { outline-offset: -2px; }
#plan:focus:not(:focus-visible) { outline: none; }
#site { fill: var(--gravel); }
.fence { fill: none; stroke: var(--faint-ink); stroke-width: 1.2; stroke-dasharray: 9 2 2 2; }
.grid { stroke: var(--rule); }
text.tick { fill: var(--faint-ink); stroke: var(--paper); font-size: 10px; }
.selection { fill: none; stroke: var(--chosen); stroke-width: 2; }
.refused { fill: var(--exposed); fill-opacity: 0.25; stroke: var(--exposed); stroke-dasharray: 3 2; }
text.objection { fill: var(--exposed); font-weight: 700; }
.pieces { cursor: move; }

.zoom { display: flex; border: 1px solid var(--border); border-radius: var(--radius); background: var(--card); }

.cut { stroke: var(--sphere); stroke-width: 1.5; stroke-dasharray: 12 4 2 4; pointer-events: none; }
.handle { fill: var(--sphere); cursor: move; }
text.handle-name { fill: var(--gravel); stroke: none; font-weight: 700; }
#plan.ruling, .ruling .pieces { cursor: crosshair; }

.prompt {
  position: absolute;
  top: 2px;
  left: 50%;
  margin: 0;
  padding: 1px 14px;
  border-radius: 1rem;
  background: var(--sphere);
  color: var(--gravel);
  white-space: nowrap;
  translate: -50%;
  pointer-events: none;
}

.overhead { opacity: 0.5; pointer-events: none; }
.overhead path { stroke: var(--sphere); stroke-dasharray: 2 3; }
.probe { fill: var(--sphere); stroke: var(--gravel); }
