.billing { display: grid; gap: 1cqw; margin-bottom: 2cqw; }
.lyric, .tally { font: 700 8cqw / 1.1 var(--font-heading); white-space: nowrap; }
.lyric { color: #a585ab; letter-spacing: 0.05em; }
.lyric b, .tally { color: var(--gold); font-weight: inherit; text-shadow: 0 0 3cqw #f0cd8070; }
.caption { font: italic 1.25em var(--font-heading); }
.billing + button { border-radius: 2rem; }
