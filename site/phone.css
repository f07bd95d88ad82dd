/* On an upright phone, a birthday fills the screen and no more. So its button is always in sight,
   below the warning, which scrolls if it's very long. */
@media (max-width: 52rem) and (orientation: portrait) {
  .deciding { display: flex; flex-direction: column; height: max(100dvh, 36rem); }
  .page.deciding { padding-bottom: 0.5rem; --stage-size: max(18rem, 100dvh - 22rem); }
  .deciding main { flex: 1; grid-template-rows: auto minmax(0, 1fr); gap: 0.5rem; width: 100%; min-height: 0; }
  .page.deciding .masthead { width: 100%; min-height: 0; margin-bottom: 0.75rem; }
  .page.deciding .candles { display: none; }
  .deciding .paper { align-self: start; max-height: 100%; }
  .deciding .paper > * { padding-block: 0.4rem; }
  .deciding .paper h2 { font-size: 1.25rem; }
  .deciding .paper > header p, .deciding .prose { font-size: 0.95rem; }
  .deciding .words .tag { padding: 0.2rem 0.45rem; }
}

/* On a phone that's on its side, the masthead goes over the paper, and the bracelet has the whole
   height. */
@media (max-height: 32rem) and (min-width: 36rem) {
  .page:has(.stage) {
    --stage-size: calc(100dvh - 1.75rem);
    display: grid;
    grid-template: auto auto minmax(0, 1fr) / minmax(0, 1fr) minmax(18rem, 1fr);
    column-gap: 1.25rem;
    height: 100dvh;
    padding-block: 0.5rem;
  }

  .page:has(.stage) main { display: contents; }
  .page:has(.stage) .stage { grid-area: 1 / 1 / -1; }
  .page:has(.stage) .masthead { grid-area: 1 / 2; width: 100%; min-height: 0; margin-bottom: 0.4rem; }
  .page:has(.stage) .masthead h1 { font-size: 1.1rem; }
  .page:has(.stage) :is(.candles, h1:has(+ .back)) { display: none; }
  .page:has(.stage) .troubles { grid-area: 2 / 2; }
  .page:has(.stage) .troubles p { margin-bottom: 0.4rem; }
  .page:has(.stage) .paper { grid-area: 3 / 2; height: auto; }
  .page .paper > * { padding-block: 0.4rem; }
  .page .paper h2 { font-size: 1.25rem; }

  /* The lists never shrink below two rows of words, or three in an album. The paper scrolls instead. */
  .page .paper { overflow-y: auto; }
  .page .sheet { min-height: 4.5rem; }
  .page .album .sheet { min-height: 7rem; }
  .page .sticky { position: static; }
}

/* A small phone never has room for all of an album's parts, so they scroll as one. */
@media (max-height: 24rem) and (min-width: 36rem) {
  .page .album .sheet { flex: none; overflow-y: visible; }
  .page .back { padding-inline: 0; }
}
