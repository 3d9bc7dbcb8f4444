#section { background: var(--sky); cursor: col-resize; touch-action: pan-y; }
.earth { fill: var(--paper); }
.grid { stroke: var(--rule); }
.ends { fill: none; stroke: var(--faint-ink); }
.road { stroke: var(--faint-ink); stroke-width: 5; }
.sheltered { fill: var(--shelter); fill-opacity: 0.17; }
.canopy { fill: none; stroke: var(--shelter); stroke-width: 2; stroke-linejoin: round; }
.pole path { fill: var(--ink); stroke: var(--ink); stroke-linejoin: round; }
.beyond path { opacity: 0.3; }
.body { fill: var(--steel); fill-opacity: 0.9; stroke: var(--ink); }
.exposed .body { stroke: var(--exposed); }
.struck { stroke: var(--exposed); stroke-width: 5; }
.name { font-weight: 700; }
text.tick { fill: var(--faint-ink); stroke: var(--sky); font-size: 10px; }
.probe { fill: var(--sphere); stroke: var(--sphere); }
path.probe { stroke-dasharray: 2 3; }
.wire-mark circle.wire { fill: var(--bolt); }
.wire-mark circle.ignored { fill: none; }
