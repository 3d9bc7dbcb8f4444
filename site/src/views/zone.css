.zone { fill: var(--shelter); fill-opacity: 0.17; pointer-events: none; }
i { display: inline-block; width: 12px; height: 12px; margin-right: 6px; border-radius: 3px; vertical-align: -2px; }
.zone-swatch { background: color-mix(in srgb, var(--shelter) 30%, var(--gravel)); }
.exposed-swatch { background: var(--exposed); }
.ignored-swatch { width: 16px; height: 0; border-top: 2px dashed var(--ignored); border-radius: 0; vertical-align: 3px; }
.legend { padding-block: 2px; }
#level { min-width: 15.5em; }
input { flex: 0 1 10rem; min-height: 0; height: 18px; }
