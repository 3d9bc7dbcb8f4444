#plan { background: var(--paper); }
#site { fill: var(--gravel); }
.fence { fill: none; stroke: var(--faint-ink); stroke-width: 1.2; stroke-dasharray: 9 2 2 2; }
.grid { stroke: var(--rule); }
text.tick { fill: var(--faint-ink); stroke: none; font-size: 10px; }
