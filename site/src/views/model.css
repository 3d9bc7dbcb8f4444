#model { background: linear-gradient(light-dark(#d5d9f0, #231f4d), var(--paper) 85%); cursor: grab; touch-action: none; }
#model:focus { outline-offset: -2px; }
#model:focus:not(:focus-visible) { outline: none; }
path { stroke-linejoin: round; }
text { font-weight: 700; }
text.warns { fill: var(--exposed); }
.ground { fill: var(--gravel); stroke: var(--faint-ink); }
.road { fill: var(--road); }
.cut { stroke: var(--sphere); stroke-dasharray: 12 4 2 4; }
.facets { fill: var(--shelter); }
.threads { fill: none; stroke: var(--shelter); stroke-opacity: 0.45; stroke-width: 0.6; }
.solid { stroke: var(--faint-ink); }
.wall { fill: color-mix(in srgb, var(--steel) 75%, #1d2542); }
.top { fill: var(--steel); }
.shading { fill: var(--exposed); stroke: var(--exposed); }
.pole { fill: var(--ink); stroke: var(--ink); }
.pole circle { fill: var(--bolt); }
.selected { fill: var(--chosen); stroke: var(--chosen); stroke-width: 2; }
