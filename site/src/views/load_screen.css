small {
  display: block;
  color: var(--muted-foreground);
  font-size: 0.72rem;
  font-weight: 400;
  line-height: 1.2;
}

svg[role="img"] {
  display: block;
  width: 100%;
  min-width: 8rem;
  height: 1.4rem;
  border-radius: 0.2rem;
  background: var(--paper);
}

.talk {
  fill: var(--language);
  stroke: var(--paper);
  stroke-width: 0.6;
  vector-effect: non-scaling-stroke;
}

.outage {
  --swatch: var(--foreground);
  fill: var(--swatch);
  scale: 1 0.18;
  transform-origin: center;
  border-radius: 0;
}

.gauge { display: inline-grid; gap: 0.15rem; width: 7.4rem; }
.percent { display: flex; align-items: baseline; }
.percent b { margin-left: auto; }
.percent small { color: inherit; }
.overworked { color: var(--alarm); }
.track { height: 4px; border-radius: 2px; background: var(--accent); }
.track span { display: block; height: 100%; border-radius: inherit; background: currentColor; }

@media (forced-colors: active) {
  .track span { background: CanvasText; }
}
