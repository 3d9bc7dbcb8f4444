.name { font-weight: 700; }
.beyond text { fill: var(--faint-ink); }
.exposed text { fill: var(--exposed); }
