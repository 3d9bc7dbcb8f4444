.primer { margin-top: auto; border-bottom: 0; }
.primer svg { max-width: 20rem; }
.sheltered { fill: var(--shelter); fill-opacity: 0.2; }
circle { fill: var(--sphere); fill-opacity: 0.1; stroke: var(--sphere); }
rect { fill: var(--steel); stroke: var(--ink); }
.struck { fill: var(--exposed); stroke: var(--exposed); }
.steel { stroke: var(--ink); stroke-width: 2; }

@media (max-height: 740px) {
  .primer svg { display: none; }
}
