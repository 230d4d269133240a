.picker select { width: auto; font-weight: 600; }
ol { margin: 0; padding: 0; list-style: none; }

li {
  display: grid;
  grid-template-columns: 5rem 5rem minmax(0, 1fr);
  align-items: center;
  gap: 0.5rem 1.25rem;
  margin: 0;
  padding: 0.85rem 1rem;
  border-top: 1px solid var(--border);
}

.wait { font: 600 1.35rem var(--font-heading); white-space: nowrap; }

.circle {
  display: grid;
  place-items: center;
  aspect-ratio: 1;
  border: 1px dashed var(--input);
  border-radius: 50%;
}

.circle span {
  aspect-ratio: 1;
  border-radius: 50%;
  background: var(--chart-1);
  transition: width 0.3s;
}

.change {
  display: flex;
  flex-wrap: wrap;
  align-items: baseline;
  gap: 0.2rem 1rem;
  margin: 0 0 0.5rem;
}

.relaxing { color: var(--muted-foreground); }
.agents { display: flex; flex-wrap: wrap; gap: 0.4rem; }

.agent {
  display: flex;
  align-items: center;
  gap: 0.45rem;
  padding: 0.25rem 0.85rem 0.25rem 0.3rem;
  border: 1px solid var(--border);
  border-radius: 2rem;
  background: var(--card);
  line-height: 1.15;
}

.agent small { display: block; color: var(--muted-foreground); font-size: 0.72rem; }
.bars { display: grid; gap: 0.2rem; margin-left: 0.4rem; font-size: 0.8rem; }
.kept-out { display: flex; align-items: center; gap: 0.35rem; }
.left-out .agent { padding-block: 0.35rem; border-radius: 0.6rem; }
.left-out { border: 0; border-radius: 0.6rem; background: var(--paper); }

.left-out .circle {
  background: repeating-linear-gradient(135deg, var(--border) 0 2px, transparent 0 8px);
}

@container (max-width: 30rem) {
  li { grid-template-columns: 1fr 2.5rem; }
  li > div { grid-column: 1 / -1; }
}

@media (forced-colors: active) {
  .circle span { background: CanvasText; }
  .left-out .circle { --border: CanvasText; forced-color-adjust: none; border-color: CanvasText; }
}
