.controls { --gap: 0.5rem; }

.play {
  width: 5.6rem;
  border-color: transparent;
  background: var(--lamp);
  color: var(--night);
  font-weight: 700;
}

.play:hover { filter: brightness(1.08); }

.clock {
  min-width: 5.8rem;
  text-align: center;
  font: 600 1.55rem / 1 var(--font-heading);
  font-variant-numeric: lining-nums tabular-nums;
}
