.box { display: grid; grid-column: 1 / -1; gap: 1rem; outline: none; }
h2 { font-size: 2rem; }

ul {
  display: grid;
  grid-template-columns: repeat(auto-fill, minmax(min(14rem, 45%), 1fr));
  gap: 1rem;
  margin: 0;
  padding: 0;
  list-style: none;
}

li { margin: 0; }

/* A hundred bracelets have thousands of charms, so the later ones wait until they're in sight. */
li:nth-child(n + 13) { content-visibility: auto; contain-intrinsic-height: auto 14rem; }

.tile {
  position: relative;
  display: block;
  height: 100%;
  padding: 0.75rem;
  border: 1px solid var(--border);
  border-radius: 1.2rem;
  outline-offset: -2px;
  background: #ffffff0f;
  color: inherit;
  text-align: center;
  text-decoration: none;
}

.tile:hover { background: #ffffff20; }
.tile h3 { font: 1.15rem / 1.3 var(--font-heading); overflow-wrap: anywhere; }
.tile p { font-size: 0.85rem; color: var(--muted-foreground); }

.gift {
  position: absolute;
  inset: 0 0 auto;
  display: grid;
  place-content: center;
  justify-items: center;
  aspect-ratio: 1;
  color: var(--gold);
  font: italic 1.1rem var(--font-heading);
}

.picture { position: relative; margin-bottom: 0.4rem; }
.picture svg { display: block; width: 100%; fill: none; stroke: #cfa050; stroke-width: 0.8; }
.picture span { position: absolute; translate: -50% -50%; }
