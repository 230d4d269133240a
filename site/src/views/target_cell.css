/* It's as tall while it waits as when it's full, so that nothing moves when the figures come. */
.cell {
  display: flex;
  flex-direction: column;
  gap: 0.1rem;
  min-height: 7.6rem;
  font-size: 0.78rem;
  font-variant-numeric: tabular-nums;
  line-height: 1.25;
  white-space: normal;
  overflow-wrap: anywhere;
}

.top { display: flex; align-items: center; gap: 0.35rem; }
.verdict { display: flex; align-items: center; color: var(--primary-text); font-size: 0.85rem; }
.verdict.missed { color: var(--alarm); }
.result { font: 600 1.2rem / 1.2 var(--font-heading); }
.counts, .met-on { color: var(--muted-foreground); }
.worst { align-self: start; font-size: inherit; text-align: start; white-space: normal; }

.strip { display: flex; gap: 1px; max-width: 11rem; height: 1rem; }
.strip i { flex: 1; }

.mark-met, .mark-not_overworked {
  background: linear-gradient(var(--primary-text) 50%, transparent 0);
}

.mark-missed, .mark-overworked { background: linear-gradient(transparent 50%, var(--alarm) 0); }
.mark-no_calls { background: linear-gradient(var(--input) 0 0) center / 100% 2px no-repeat; }
.strip i { forced-color-adjust: none; print-color-adjust: exact; }
