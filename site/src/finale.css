a { color: var(--primary); }
