.plots {
  display: grid;
  grid-template-columns: repeat(auto-fit, minmax(11.5rem, 1fr));
  gap: 0.75rem;
}

figure {
  margin: 0;
  padding: 0.6rem 1.3rem 0.5rem 3.1rem;
  border-radius: 0.6rem;
  background: var(--paper);
}

figcaption {
  margin: 0 0 0 -2.3rem;
  color: var(--foreground);
  font: 600 1.1rem var(--font-heading);
}

.plot { position: relative; height: 12rem; margin-block: 1rem 0.5rem; }

.level {
  position: absolute;
  inset-inline: -2.6rem 0;
  display: grid;
  grid-template-columns: 2.25rem 1fr;
  align-items: center;
  gap: 0.35rem;
  translate: 0 50%;
  color: var(--muted-foreground);
  font-size: 0.68rem;
  text-align: right;
  white-space: nowrap;
}

.level::after { content: ""; border-top: 1px solid var(--border); }

.dot {
  position: absolute;
  width: 7px;
  height: 7px;
  min-height: 0;
  translate: -50% 50%;
  border-radius: 50%;
  background: var(--swatch);
}

.dot:hover { outline: 2px solid var(--foreground); }
.was-answered { --swatch: light-dark(#2b7f7699, #62d6bf99); }
.was-abandoned { --swatch: var(--alarm); z-index: 1; border-radius: 0; rotate: 45deg; }
.was-waiting { --swatch: var(--lamp); z-index: 1; box-shadow: 0 0 0 1px var(--foreground); }

@media (prefers-reduced-motion: no-preference) {
  .dot { transition: bottom 0.3s; }
}

/* Each outcome has its own shape and color, which its swatch shares. */
@media (forced-colors: active) {
  .dot { forced-color-adjust: none; border: 0; }
  .was-answered { --swatch: light-dark(#2b7f76, #62d6bf); }
  .dot:not(.was-answered) { width: 0.65rem; height: 0.65rem; }
  .was-abandoned { box-shadow: 0 0 0 1px Canvas; }
  .legend .was-abandoned { border-radius: 0; }
  .was-waiting { --swatch: Canvas; box-shadow: inset 0 0 0 3px CanvasText; }
}
