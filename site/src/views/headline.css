dl {
  display: grid;
  grid-template-columns: repeat(auto-fit, minmax(6.5rem, 1fr));
  gap: 0.75rem;
  margin: 0;
}

div { padding-left: 0.75rem; border-left: 2px solid var(--border); }
dt { color: var(--foreground); font-size: 0.8rem; font-weight: 600; }
dd { margin: 0; }
.figure { font: 600 1.9rem / 1.15 var(--font-heading); font-variant-numeric: lining-nums; }
.figure-note { color: var(--muted-foreground); font-size: 0.8rem; }
