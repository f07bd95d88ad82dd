.masthead {
  display: flex;
  flex-wrap: wrap;
  align-items: center;
  justify-content: space-between;
  max-width: 80rem;
  min-height: 3.25rem;
  margin: 0 auto 1.5rem;
}

h1 { font-size: clamp(1.1rem, 4.8vw, 1.7rem); }
h1 em { color: var(--gold); }
.tools { display: flex; }
.candles { display: flex; justify-content: center; gap: 0.7rem; padding-top: 0.9rem; }

.candle {
  position: relative;
  width: 0.36rem;
  height: 1.4rem;
  border-radius: 2px;
  background: repeating-linear-gradient(150deg, var(--wax, var(--rose)) 0 4px, #fff6e6 4px 7px);
  opacity: 0.3;
}

.candle:nth-child(3n) { --wax: #8fc4ff; }
.candle:nth-child(3n + 2) { --wax: #72d6a7; }
.burning { opacity: 1; }

.burning::before {
  content: "";
  position: absolute;
  inset: -0.85rem -0.06rem auto;
  height: 0.75rem;
  border-radius: 50% / 70% 70% 35% 35%;
  background: radial-gradient(at 50% 75%, #fff, #ffd35e 50%, #ff9636);
  box-shadow: 0 0 0.7rem 0.1rem #ffb84d90;
  transform-origin: bottom;
  animation: flicker 0.9s ease-in-out infinite alternate;
}

.burning:nth-child(2n)::before { animation-duration: 1.25s; }

@keyframes flicker {
  from { rotate: -4deg; }
  to { rotate: 5deg; scale: 0.9 1.12; }
}

@media (max-width: 52rem) {
  .back { order: 1; }
  .candles { order: 1; width: 100%; gap: min(0.7rem, 3vw); }
}
