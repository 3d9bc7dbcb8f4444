@import "stet/look";

@palette { color: #4f4fd1; gray: cool }

/* The drawings share these colours. Each view's own rules are beside it, in src/views. */
:root {
  --font-size: 14px;
  --spacing: 3.6px;
  --paper: light-dark(#e9e7dc, #0e1220);
  --gravel: light-dark(#faf9f4, #171d30);
  --sky: light-dark(#f3f4fb, #12172a);
  --rule: light-dark(#1d254214, #ffffff14);
  --road: light-dark(#d5d4cf, #2c3348);
  --ink: light-dark(#1d2542, #e9ecf8);
  --faint-ink: light-dark(#5f667d, #9aa2bd);
  --steel: light-dark(#ffffff, #38425f);
  --shelter: light-dark(#0d8f83, #3fd0bf);
  --exposed: light-dark(#d9301a, #ff6a4d);
  --sphere: light-dark(#7550d9, #b39bff);
  --chosen: light-dark(#3b5bfd, #8fa6ff);
  --ignored: light-dark(#a85a00, #ffb454);
  --bolt: #ffc94a;
}

.drawing {
  display: block;
  width: 100%;
  height: 100%;
  user-select: none;
}

.drawing * { vector-effect: non-scaling-stroke; }

.drawing text {
  fill: var(--ink);
  font-size: 11px;
  text-anchor: middle;
  dominant-baseline: central;
  paint-order: stroke;
  stroke: color-mix(in srgb, var(--gravel) 75%, transparent);
  stroke-width: 3px;
  stroke-linejoin: round;
  pointer-events: none;
}

.drawing .wire { fill: none; stroke: var(--ink); stroke-width: 1.6; }
.drawing .wire.ignored { stroke: var(--ignored); stroke-dasharray: 3 4; }
.drawing .wire.selected { stroke: var(--chosen); stroke-width: 3; }
.drawing text.ignored { fill: var(--ignored); }

/* A message keeps to the width of the details, so that it's clear of the drawings. */
@media (min-width: 1151px) {
  .toasts { width: 276px; }
}

.panel { display: grid; gap: 12px; padding: 14px 16px; border-bottom: 1px solid var(--border); }
.panel h2 { margin: 0; font-size: 0.95rem; overflow-wrap: anywhere; }
.panel p { margin: 0; font-size: 0.83rem; overflow-wrap: anywhere; }
.panel label { font-size: 0.78rem; }
.fields { display: grid; grid-template-columns: repeat(2, minmax(0, 1fr)); gap: 10px; }

.bar {
  display: flex;
  flex-wrap: wrap;
  align-items: center;
  gap: 6px 8px;
  padding: 6px 12px;
  border-bottom: 1px solid var(--border);
}

.bar h2 { margin: 0; font-size: 0.95rem; }

.legend {
  display: flex;
  flex-wrap: wrap;
  align-items: center;
  justify-content: center;
  gap: 2px 16px;
  margin: 0;
  padding: 5px 12px;
  background: var(--paper);
  font-size: 0.8rem;
}
