.charm-art {
  display: block;
  width: 100%;
  overflow: visible;
  pointer-events: none;
}

.hanger { fill: none; stroke: #e9c36f; stroke-width: 4; }
.rim { stroke: url(#gold); stroke-width: 9; stroke-linejoin: round; paint-order: stroke; }

text {
  fill: #38203c;
  font: 700 46px var(--font-heading);
  text-anchor: middle;
}

/* A browser ignores gradients that are in a hidden element, so this one only has no size. */
.paints { position: absolute; width: 0; height: 0; }
