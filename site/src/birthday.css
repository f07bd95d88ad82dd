.instruction { font: italic 1.25em / 1.2 var(--font-heading); }
.offers { display: flex; gap: 1cqw; }

.offer {
  display: block;
  width: 15.5cqw;
  padding: 2.8cqw 1.8cqw 1cqw;
  border: 1px solid var(--border);
  border-radius: 2.2cqw;
  background: #ffffff0f;
  animation: unwrap 0.5s backwards;
  transition: background-color 0.2s;
}

.offer:nth-child(2) { animation-delay: 0.1s; }
.offer:nth-child(3) { animation-delay: 0.2s; }
.offer:hover { background: #ffffff20; }
.offer[aria-pressed="true"] { border-color: var(--gold); background: #f0cd8038; }

.offer small {
  display: block;
  margin: 0.8cqw -1.8cqw 0;
  font-size: max(0.65rem, 2.1cqw);
  text-align: center;
  white-space: nowrap;
}

.gap {
  position: absolute;
  display: grid;
  place-content: center;
  gap: 0;
  aspect-ratio: 1;
  min-height: 0;
  padding: 0;
  border-radius: 50%;
  background: none;
  font-size: max(0.68rem, 2.4cqw);
  line-height: 1.05;
  text-align: center;
  translate: -50% -50%;
  transition: left 0.45s, top 0.45s, width 0.45s;
}

.pin { position: absolute; inset: 0; border: 1px solid #f0cd8090; border-radius: 50%; background: #211029; }
.pointing .pin { border-top-left-radius: 0; }
.gap:hover .pin { border-color: var(--gold); background: #43224d; }
.gap b { position: relative; }
.gain, .offer b { color: var(--mint); }
.gain.nothing { color: var(--muted-foreground); font-weight: 400; }
.loss { color: var(--rose); }

/* The chosen gap's marker opens into a halo around the new charm. */
.gap[aria-pressed="true"] b { visibility: hidden; }
.gap[aria-pressed="true"] .pin { border: 2px dashed var(--gold); border-radius: 50%; background: none; }

@keyframes unwrap {
  from { opacity: 0; scale: 0.5; rotate: -12deg; }
}
