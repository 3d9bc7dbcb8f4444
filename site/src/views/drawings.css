.sheet { display: flex; flex-direction: column; height: 100%; min-height: 0; margin: 0; padding: 0; }
.bar { padding-block: 0; }
.end { border: 0; box-shadow: none; }
.end :global([role="tab"]) { min-width: 2.5rem; min-height: 40px; justify-content: center; }

/* On a phone the buttons have a row of their own. */
@media (max-width: 700px) {
  .bar { row-gap: 0; padding-top: 6px; }
}
