.explanation {
  padding-top: 0.7rem;
  overflow-y: auto;
  border-top: 1px solid #ffffff1f;
  font-size: 0.82rem;
  scrollbar-width: thin;
}

p { margin: 0; }
.story { color: var(--muted-foreground); font-size: inherit; }

h4 {
  margin: 0.75rem 0 0.2rem;
  color: var(--muted-foreground);
  font-size: 0.68rem;
  letter-spacing: 0.07em;
  text-transform: uppercase;
}

ul { margin: 0; padding: 0; list-style: none; }
li { display: grid; grid-template-columns: 4rem 1fr; margin: 0; padding: 0.25rem 0; }
li + li { border-top: 1px solid #ffffff12; }
.reason { display: flex; align-items: baseline; gap: 0.35rem; }
.token { width: 1.05rem; height: 1.05rem; border-radius: 0.25rem; font-size: 0.66rem; }
small { color: var(--muted-foreground); font-size: 0.72rem; white-space: nowrap; }
small.soon { color: var(--lamp); }
