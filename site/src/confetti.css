.confetti { position: absolute; inset: 0; pointer-events: none; }

span {
  position: absolute;
  width: 1.1cqw;
  height: 2cqw;
  background: var(--gold);
  opacity: 0;
  animation: fall 2s ease-in;
}

span:nth-child(3n) { background: var(--rose); animation-duration: 2.5s; --drift: -7cqw; }
span:nth-child(4n) { background: var(--mint); animation-duration: 1.7s; --drift: -2cqw; }

@keyframes fall {
  10%, 70% { opacity: 1; }
  to { translate: var(--drift, 5cqw) 90cqw; rotate: 1 1 0.5 3turn; }
}
