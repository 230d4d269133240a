.stage {
  --muted-foreground: #a0b9b6;
  --accent: #35585b;
  --secondary: #1b3a3d;
  --card: #2a4d50;
  display: grid;
  grid-template-columns: minmax(0, 1fr);
  overflow: hidden;
  border-radius: 0.9rem;
  background: var(--night);
}

.scene, .sidelines { display: flex; flex-direction: column; gap: 0.7rem; padding: 1rem; }
.sidelines { background: #143033; }

@container (min-width: 50rem) {
  /* It takes the height that the window has left, and the map shrinks to fit. */
  .stage {
    grid-template: minmax(0, 1fr) / minmax(0, 1fr) 21.5rem;
    height: clamp(29.25rem, 100dvh - 15.95rem, 66cqw);
  }
}

/* The night is gone, so the marks take the colors that suit the theme. */
@media (forced-colors: active) {
  .stage { color-scheme: light dark; }
}
