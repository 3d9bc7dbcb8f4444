.answer { padding: 12px 14px; border-radius: var(--radius); background: var(--selected); }
.answer strong { display: block; color: var(--primary-text); font-size: 2rem; line-height: 1.15; }
