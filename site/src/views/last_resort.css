.last-resort {
  padding: 0.3rem 0.6rem 0.45rem;
  border: 1px dashed var(--input);
  border-radius: var(--radius);
  font-size: 0.85rem;
}

.setting { display: flex; align-items: center; gap: 0.6rem; min-height: 1.75rem; }
label { flex: none; gap: 0.35rem; font-size: inherit; font-weight: 600; }

.resort-wait {
  min-width: 3rem;
  margin-left: auto;
  font-variant-numeric: tabular-nums;
  text-align: end;
  white-space: nowrap;
}
