svg { position: absolute; }
stop { stop-color: var(--sphere); }
.globe { stroke: var(--sphere); stroke-opacity: 0.7; stroke-width: 1.2; pointer-events: none; }
