section { display: grid; gap: 0.4rem; outline: none; }
h3 { margin: 0; }

/* Its height is fixed, so that nothing below it jumps about while the shift plays. */
.callers {
  display: grid;
  grid-template-columns: repeat(auto-fill, minmax(9rem, 1fr));
  grid-auto-rows: max-content;
  gap: 0.25rem;
  height: 6.3rem;
  padding-bottom: 1px; /* It scrolls by whole pixels, which could stop short of the last chip's edge. */
  overflow-y: auto;
  scrollbar-width: thin;
}

.caller {
  display: grid;
  grid-template-columns: 1fr auto;
  align-items: center;
  gap: 0 0.25rem;
  padding: 0.1rem 0.4rem;
  border-left: 3px solid var(--language);
  border-radius: 0.3rem;
  outline-offset: -2px;
  background: #ffffff12;
  font-size: 0.78rem;
  font-variant-numeric: tabular-nums;
  line-height: 1.1;
  white-space: nowrap;
}

.caller-wait { grid-area: 1 / 2 / 3; }
.caller:hover { background: #ffffff26; }
.caller[aria-pressed="true"] { background: var(--language); color: var(--night); }

@container (min-width: 50rem) {
  .callers { height: clamp(6.3rem, 25dvh - 6rem, 12rem); }
}

@media (forced-colors: active) {
  .caller[aria-pressed="true"] { background: Highlight; color: HighlightText; }
}
