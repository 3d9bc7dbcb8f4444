.frame { position: relative; flex: 1; min-height: 0; overflow: hidden; }
.frame > :global(svg) { position: absolute; inset: 0; }
