.stage {
  position: relative;
  container-type: inline-size;
  width: min(100%, var(--stage-size, max(26rem, 100dvh - 8.5rem)));
  aspect-ratio: 1;
  margin: auto;
  outline: none;
  user-select: none;
  touch-action: manipulation;
}

.chain { display: block; width: 100%; overflow: visible; fill: none; stroke-linecap: round; }
.links { stroke: #cfa050; stroke-width: 1.6; stroke-dasharray: 3 7; }
.holes { stroke: #33193c; stroke-width: 0.75; stroke-dasharray: 3 7; }
.joins { stroke: #f6dc98; stroke-width: 0.5; stroke-dasharray: 6 4; stroke-dashoffset: -3.5; }
.lit-link { stroke: #fff6d8; stroke-width: 0.8; filter: drop-shadow(0 0 1px #ffd36b); }

.charm {
  position: absolute;
  padding: 0;
  min-height: 0;
  border-radius: 50%;
  background: none;
  opacity: 1;
  translate: -50% -50%;
  filter: drop-shadow(0 0.7cqw 0.7cqw #0008);
  transition: left 0.45s, top 0.45s, width 0.45s, filter 0.2s, scale 0.15s;
  -webkit-tap-highlight-color: transparent;
}

.charm-lit { filter: drop-shadow(0 0 2cqw #ffdf8e) brightness(1.08); scale: 1.1; z-index: 1; }
.charm-dim { filter: brightness(0.68); }
.charm-dim :global(text) { fill: #000; }

@media (hover: hover) {
  .charm:enabled:hover { scale: 1.07; }
}

/* Each strike replaces the swing, and a browser drops a click whose target has gone. So this square
   takes the presses in its place. */
.charm::before { content: ""; position: absolute; inset: 0; }
.charm-newest::before { inset: -15%; border: 2px dashed var(--gold); border-radius: 50%; }

.swing {
  position: relative;
  display: block;
  transform-origin: 50% -5%;
  animation: swing 1.4s ease-in-out;
  pointer-events: none;
}

@keyframes swing {
  10% { rotate: 13deg; }
  32% { rotate: -9deg; }
  55% { rotate: 5deg; }
  78% { rotate: -2deg; }
}

.struck::after {
  content: "♪";
  position: absolute;
  top: 0;
  right: 0;
  color: #fff1bd;
  font-size: 5cqw;
  opacity: 0;
  pointer-events: none;
  animation: rise 1.4s ease-out;
}

@keyframes rise {
  15% { opacity: 1; }
  to { translate: 2cqw -9cqw; }
}

.middle {
  position: absolute;
  inset: 24% 24% 28%;
  display: flex;
  flex-direction: column;
  align-items: center;
  justify-content: center;
  gap: 1.8cqw;
  text-align: center;
  text-wrap: balance;
  font-size: clamp(0.8rem, 2.7cqw, 1.1rem);
  line-height: 1.3;
  /* Its empty corners reach the charms, and mustn't take their taps. */
  pointer-events: none;
}

.middle :global(button) { pointer-events: auto; }
