section { --gap: 0.5rem; outline: none; }

.clause {
  position: relative;
  display: grid;
  grid-template-columns: auto minmax(0, 1fr);
  gap: 0.4rem 0.5rem;
  padding: 0.6rem 0.6rem 0.4rem;
  border: 1px solid var(--border);
  border-radius: var(--radius);
  background: var(--card);
  font-size: 0.85rem;
}

.clause.essential { border-color: var(--muted-foreground); }
.sentence { display: grid; gap: 0.25rem; color: var(--muted-foreground); }
.remove { position: absolute; top: 0.25rem; right: 0.25rem; }

.strength {
  display: flex;
  grid-column: 1 / -1;
  align-items: center;
  gap: 0.6rem;
  min-height: 1.75rem;
}

.strength label { flex: none; gap: 0.35rem; font-size: inherit; }

.when {
  display: flex;
  align-items: center;
  justify-content: end;
  gap: 0.3rem;
  min-width: 6.4rem;
  margin-left: auto;
  font-weight: 600;
  font-variant-numeric: tabular-nums;
  white-space: nowrap;
}

.cut-short { grid-column: 1 / -1; margin: -0.4rem 0 0; font-weight: 600; text-align: end; }
