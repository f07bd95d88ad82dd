/* Taking back asks no question, so it's kept far from the button that moves the game on. */
.year { display: flex; flex-wrap: wrap; align-items: center; justify-content: space-between; column-gap: 0.5rem; }
.year button { min-height: 2.4rem; font-size: 0.85rem; color: var(--muted-foreground); }
