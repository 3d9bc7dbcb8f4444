.room { grid-area: verdict; z-index: 1; }
@media (max-width: 1150px) { .measured { height: var(--height); } }
.banner { background: var(--background); }
.verdict { display: flex; gap: 12px; align-items: center; padding: 14px 16px; background: var(--muted); }
.verdict > :global(svg) { flex: none; width: 30px; height: 30px; }
.safe { background: var(--success-soft); color: var(--success); }
.doubtful { background: var(--warning-soft); color: var(--warning); }
.unsafe { background: var(--destructive-soft); color: var(--destructive); }
h2 { margin: 0; color: inherit; font-size: 1.15rem; }
p { margin: 2px 0 0; color: var(--foreground); font-size: 0.8rem; }
#ignored, #taut { margin-top: 8px; padding: 6px 10px; overflow-wrap: anywhere; }
#taut { max-height: 9rem; overflow-y: auto; }
