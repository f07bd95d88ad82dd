.word { display: grid; align-items: end; min-height: 14cqw; }

.letters, .rung {
  font: 700 7.5cqw / 1 var(--font-heading);
  letter-spacing: 0.06em;
  white-space: nowrap;
}

.rung { color: var(--gold); text-shadow: 0 0 3cqw #f0cd8080; animation: swell 0.6s ease-out; }
.prompt { font: italic 1.25em / 1.25 var(--font-heading); }
.notice { min-height: 2.6em; color: var(--muted-foreground); }
.controls { display: flex; margin-bottom: 3cqw; }
.controls button { border-radius: 2rem; white-space: nowrap; }

@keyframes swell {
  30% { scale: 1.25; }
}
