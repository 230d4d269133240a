section { --gap: 0.5rem; }
.drafts { display: grid; grid-template-columns: minmax(0, 1fr); gap: 2px; }

.draft {
  display: flex;
  align-items: center;
  gap: 0.6rem;
  padding: 0.35rem 0.6rem;
  border-radius: var(--radius);
}

.draft:hover { background: var(--secondary); }
.draft[aria-pressed="true"] { background: var(--card); box-shadow: 0 0 0 1.5px var(--primary); }
.draft[aria-pressed="true"] .token { background: var(--primary); color: var(--primary-foreground); }

.draft-name {
  flex: 1;
  overflow: hidden;
  font-weight: 600;
  text-overflow: ellipsis;
  white-space: nowrap;
}

small { color: var(--muted-foreground); }
.buttons { --gap: 0; }

@media (forced-colors: active) {
  .draft[aria-pressed="true"] { background: Highlight; box-shadow: none; color: HighlightText; }
  .draft[aria-pressed="true"] .token { background: none; color: inherit; }
  .draft[aria-pressed="true"] small { color: inherit; }
}
