header { display: flex; align-items: center; }
footer { flex-wrap: wrap; }
.ages { display: flex; align-items: center; gap: 0.25rem; padding-block: 0.3rem; border-bottom: 1px solid var(--rule); }
.ages output { flex: none; width: 3.6rem; font: 700 1.05rem var(--font-heading); }
.ages input { flex: 1; min-width: 0; }
.story { font: italic 1.05rem / 1.3 var(--font-heading); color: var(--muted-foreground); }
