/* It keeps to one line, so a long name is what gets cut. */
.whose {
  margin: -0.5rem 0 -0.55rem;
  overflow: hidden;
  color: var(--muted-foreground);
  font-size: 0.8rem;
  line-height: 1rem;
  text-overflow: ellipsis;
  white-space: nowrap;
}

.whose b { color: var(--foreground); }

dl {
  display: grid;
  grid-template-columns: repeat(auto-fit, minmax(6.5rem, 1fr));
  gap: 0.75rem;
  margin: 0;
}

div { padding-left: 0.75rem; border-left: 2px solid var(--border); }
dt { color: var(--foreground); font-size: 0.8rem; font-weight: 600; }
dd { margin: 0; }
.figure { font: 600 1.9rem / 1.15 var(--font-heading); font-variant-numeric: lining-nums; }
.figure-note { color: var(--muted-foreground); font-size: 0.8rem; }
