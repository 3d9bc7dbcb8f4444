.name { font-weight: 700; }
.detail { fill: var(--faint-ink); }
.labels :global(.warns) { fill: var(--exposed); }
.labels :global(.ignored) .detail { fill: inherit; }
