hgroup { flex: 1; min-width: 0; overflow-wrap: anywhere; }
.answer { width: 100%; font-weight: 700; overflow-wrap: anywhere; }
.refusal { grid-column: 1 / -1; margin-block: 3rem; text-align: center; }
