.road { fill: var(--road); }
.centre-line { fill: none; stroke: var(--gravel); stroke-width: 1.5; stroke-dasharray: 10 8; }
.body { fill: var(--steel); fill-opacity: 0.9; stroke: var(--ink); stroke-width: 1.1; }
.exposed .body { stroke: var(--exposed); stroke-width: 2; }
.markings { fill: none; stroke: var(--faint-ink); }
.shading { fill: var(--exposed); fill-opacity: 0.78; }
.footing { fill: var(--road); stroke: var(--faint-ink); }
.mast { fill: #161c33; stroke: var(--bolt); stroke-width: 1.5; }
.bolt { fill: var(--bolt); }
