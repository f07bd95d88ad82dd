/* The sheet of paper beside the bracelet, and the lists of words on it. */
.paper {
  --foreground: var(--ink);
  --muted-foreground: #74596f;
  --primary: #5d2a62;
  --primary-hover: #743a7a;
  --primary-foreground: #fff6e6;
  --secondary: #5d2a6214;
  --accent: #5d2a6214;
  --ring: #5d2a62;
  --rule: #5d2a6226;
  display: flex;
  flex-direction: column;
  height: clamp(26rem, 100dvh - 7.5rem, 50rem);
  border-radius: 0.4rem 1.2rem 1.2rem 0.4rem;
  color: var(--ink);
  scrollbar-color: #b99fb2 transparent;
  background: linear-gradient(90deg, #e4d2b8, #fbf2e1 1rem);
  box-shadow: 0 1.5rem 3rem #0007;
}

.paper > * { padding: 0.9rem 1.5rem 0.9rem 1.9rem; }
.paper > header { border-bottom: 1px solid var(--rule); }
.paper > header p { font: italic 1.05rem / 1.3 var(--font-heading); color: var(--muted-foreground); }
.paper > footer { display: flex; gap: 0.5rem; border-top: 1px solid var(--rule); }
.paper > footer button { min-height: 2.75rem; font-size: 1rem; }
.paper > footer .primary { flex: 1; }
.paper h2 { font-size: 2rem; line-height: 1.2; outline: none; }
.paper h3 { margin-bottom: 0.45rem; font: 700 1.05rem var(--font-heading); }

.sheet { flex: 1; overflow-y: auto; }
.sheet > section:not(:first-child) { margin-top: 1.1rem; }
.count { margin-left: 0.2rem; font-weight: 400; color: var(--muted-foreground); }
.aside { margin-top: 0.4rem; font-size: 0.85rem; color: var(--muted-foreground); }
.prose { display: grid; gap: 0.8rem; font: 1.1rem / 1.45 var(--font-heading); }
.opens { color: #1b6b48; white-space: nowrap; }
.loses { color: #963046; white-space: nowrap; }
.words { display: flex; flex-wrap: wrap; gap: 0.35rem; margin: 0; padding: 0; list-style: none; }
.words li { margin: 0; }

.words .tag {
  display: block;
  padding: 0.4rem 0.65rem;
  border: 1px solid transparent;
  border-radius: 1rem;
  font: 700 0.85rem / 1.1 var(--font-heading);
  letter-spacing: 0.07em;
  transition: background-color 0.2s, color 0.2s;
}

.hiding .tag { border: 1px dashed #9b7f96; color: #6b4a68; letter-spacing: 0.22em; }
.kept .tag { background: #f4dca4; }
.lost .tag { background: #f6dcd8; color: #963046; }
.words button.tag:hover { border: 1px solid var(--primary); }
.words .tag.sounding { background: var(--primary); color: var(--primary-foreground); }

@media (max-width: 52rem) {
  .paper { height: auto; }
  .paper > * { padding-inline: 1.4rem 1rem; }
  .sticky { position: sticky; bottom: 0; border-radius: 0 0 1.2rem 0.4rem; background: inherit; }
}
