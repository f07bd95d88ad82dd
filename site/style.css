@import "stet/look";
@import "./paper.css";
@import "./phone.css";

@palette { color: #e9c36f }

/* The page is the inside of a jewelry box, so it's dark whatever the device prefers. */
:root { color-scheme: dark; background: #1f1028; }

.page {
  --font-heading: "Iowan Old Style", "Palatino Linotype", Palatino, Georgia, "Liberation Serif", serif;
  --radius: 0.8rem;
  --gold: #f0cd80;
  --mint: #9fe8c4;
  --rose: #ffa9b8;
  --ink: #2e1833;
  --background: #1f1028;
  --foreground: #fbf1e4;
  --card: #301a3a;
  --popover: #301a3a;
  --muted: #ffffff12;
  --accent: #ffffff1c;
  --muted-foreground: #cbb5cf;
  --border: #f0cd8030;
  --primary: var(--gold);
  --primary-foreground: var(--ink);
  color: var(--foreground);
  min-height: 100dvh;
  padding: 1rem clamp(0.6rem, 3vw, 2.5rem);
  overflow-x: clip;
  outline: none;
  background: radial-gradient(ellipse 70% 80% at 35% 52%, #4f2554, #2b1535 60%, var(--background));
}

h1, h2, h3, p { margin: 0; }
h1, h2 { font-family: var(--font-heading); font-weight: 400; letter-spacing: 0; }

.trouble { color: var(--rose); }
.troubles p { margin-bottom: 1.5rem; text-align: center; }

main {
  display: grid;
  grid-template-columns: minmax(0, 1fr) clamp(21rem, 33vw, 27rem);
  align-items: center;
  gap: 1.25rem 2.5rem;
  max-width: 80rem;
  margin-inline: auto;
}

@media (max-width: 52rem) {
  main { grid-template-columns: minmax(0, 1fr); }
}

@media (prefers-reduced-motion: reduce) {
  *, ::before { animation: none !important; transition: none !important; }
}
