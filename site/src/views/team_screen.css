.hint { flex: 1 1 20rem; }
.who { display: flex; align-items: center; gap: 0.5rem; line-height: 1.2; }
small { display: block; color: var(--muted-foreground); font-size: 0.72rem; font-weight: 400; }
.languages { display: flex; gap: 0.7rem; }
.languages label { gap: 0.3rem; font-size: 0.82rem; }

select {
  width: auto;
  height: 1.9rem;
  min-height: 0;
  padding-block: 0;
  border-color: var(--border);
  font-size: 0.82rem;
}

.level-specialist { background-color: var(--selected); color: var(--primary-text); }

.level-untrained {
  border-style: dashed;
  background-color: transparent;
  color: var(--muted-foreground);
}
