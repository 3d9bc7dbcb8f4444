.schedule { flex: 1; min-height: 12rem; margin: 0; padding: 0; border: 0; border-radius: 0; font-size: 0.8rem; }
.schedule :global(:is(td, th)) { height: auto; padding: 6px 4px; }
.schedule :global(:is(td, th):first-child) { min-width: 0; padding-left: 16px; }
.schedule :global(:is(td, th):last-child) { padding-left: 12px; }
.row-link { color: inherit; font-size: inherit; font-weight: 600; text-align: start; text-decoration: none; white-space: normal; overflow-wrap: anywhere; }
.alert { margin: 8px; font-size: 0.8rem; }
