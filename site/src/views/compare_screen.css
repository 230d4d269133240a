.left-out { display: block; }
.left-out p { margin: 0; }

.score { display: grid; grid-template-columns: 2.1rem 1rem auto; align-items: center; gap: 0.2rem; }
.amount { font-variant-numeric: tabular-nums; }
.bar { grid-area: 1 / 3; }

.bar span {
  display: block;
  height: 0.6rem;
  border-radius: 0.15rem;
  background: var(--input);
  opacity: 0.45;
}

.best { color: var(--primary-text); font-weight: 700; }
.best .bar span { background: currentColor; opacity: 1; }

@container (max-width: 36rem) {
  .bar { display: none; }
}

@media (forced-colors: active) {
  .bar span { background: CanvasText; opacity: 0.55; }
  .best .bar span { background: CanvasText; }
}
