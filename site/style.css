@import "stet/look";

@palette { color: #14695f; gray: warm }

:root {
  --font-size: 0.9rem;
  --font-heading: "Iowan Old Style", Charter, Cambria, "Liberation Serif", serif;
  --gutter: clamp(0.9rem, 2vw, 1.5rem);
  --night: #0e2528;
  --lamp: #ffc857;
  --alarm: light-dark(#cf3f27, #ff8573);
  --paper: light-dark(#f6f2e9, #171b1b);
}

h2, h3 { font-family: var(--font-heading); }
h2 { font-size: 1.3rem; }
h3 { font-size: 1.15rem; }

/* The rules stay beside the results, so that each edit can be seen to change them. */
.app { display: grid; grid-template: auto minmax(0, 1fr) / minmax(0, 1fr); min-height: 100dvh; }
.workbench { display: grid; grid-template-columns: minmax(0, 1fr); }

.rules, .results {
  display: flex;
  flex-direction: column;
  gap: 1.1rem;
  padding: 1.1rem var(--gutter);
}

.rules > *, .results > * { flex: none; }
.rules { background: var(--paper); }
.results { container-type: inline-size; gap: 0.8rem; }

.screen {
  display: grid;
  grid-template-columns: minmax(0, 1fr);
  gap: 0.8rem;
  margin: 0;
  padding: 0;
}

/* The toasts keep clear of the notice, which is two lines high on a phone. */
.app.unsaved .toasts { --toasts-inset: auto 1rem 5.75rem auto; }

.alert { margin: 0; }
.hint { margin: 0; color: var(--muted-foreground); font-size: 0.82rem; }

/* These show a draft's whole name, which may have no spaces to break at. */
[role="tooltip"], [role="alertdialog"] { overflow-wrap: anywhere; }

@media screen and (min-width: 62rem) {
  .app { height: 100dvh; }
  .workbench { grid-template: minmax(0, 1fr) / 24.5rem minmax(0, 1fr); }
  .rules, .results { position: relative; overflow-y: auto; }
  .rules { border-right: 1px solid var(--border); }
}

/* A draft's letter, or a clause's number. */
.token {
  display: inline-grid;
  flex: none;
  place-items: center;
  width: 1.4rem;
  height: 1.4rem;
  border-radius: 0.35rem;
  background: var(--accent);
  color: var(--foreground);
  font: 700 0.75rem var(--font-sans);
}

.token.locked { background: var(--foreground); color: var(--background); }

/* A sentence whose words can be changed. */
.phrase { display: flex; flex-wrap: wrap; align-items: center; gap: 0.25rem; }

.phrase select {
  field-sizing: content;
  width: auto;
  height: 1.5rem;
  min-height: 0;
  padding: 0 1.2rem 0 0.3rem;
  border-color: transparent;
  border-radius: 0.3rem;
  background: conic-gradient(from -45deg at bottom, currentColor 90deg, transparent 0)
    right 0.35rem center / 8px 4px no-repeat var(--secondary);
  box-shadow: none;
  color: var(--foreground);
  font-size: inherit;
}

/* Each language has the same color wherever it's drawn. */
.speaks-english { --language: light-dark(#1f9482, #62d6bf); }
.speaks-french { --language: light-dark(#4565d6, #9db4ff); }
.speaks-cree { --language: light-dark(#c9508f, #ff9ccb); }

.legend {
  display: flex;
  flex-wrap: wrap;
  gap: 0.2rem 0.6rem;
  color: var(--muted-foreground);
  font-size: 0.75rem;
}

.legend > span { display: flex; align-items: center; gap: 0.3rem; }

.legend i {
  width: 0.65rem;
  height: 0.65rem;
  border-radius: 50%;
  background: var(--swatch, var(--language));
  forced-color-adjust: none; /* It keeps the color of the marks that it explains. */
}

.axis {
  display: flex;
  justify-content: space-between;
  margin-top: 0.2rem;
  color: var(--muted-foreground);
  font-size: 0.72rem;
}

.axis span { display: flex; justify-content: center; width: 0; white-space: nowrap; }

/* The table draws these cells itself, so a view's own sheet can't reach them. */
#agents td, #team td { padding-block: 0.3rem; }
#agents .strip-cell { width: 100%; }
#calls :is(th, td) { padding-inline: 0.6rem; }
#scores td { padding-block: 0.45rem; }
#scores th { padding-block: 0.3rem; white-space: normal; overflow-wrap: anywhere; }
#scores th + th { width: 15rem; }

#scores th > span {
  display: -webkit-box;
  -webkit-box-orient: vertical;
  -webkit-line-clamp: 3;
  overflow: hidden;
}

@container (max-width: 36rem) {
  #scores th + th { width: 22%; }

  #scores :is(th, td) {
    min-width: 0;
    padding-inline: 0.3rem;
    font-size: 0.8rem;
    white-space: normal;
  }
}

/* A target's sentence lies across the top of its row, which leaves the whole width to the drafts. */
#targets :is(table, thead, tbody) { display: block; }
#targets tr { display: flex; flex-wrap: wrap; border-bottom: 1px solid var(--border); }

#targets :is(th, td) {
  flex: 1 1 0;
  min-width: 0;
  height: auto;
  padding: 0.4rem 0.5rem;
  border: 0;
  white-space: normal;
}

#targets thead th { display: flex; flex-direction: column; justify-content: space-between; }
#targets tr > :first-child { flex-basis: 100%; background: var(--paper); }
#targets select { background-color: var(--accent); }
#targets thead th:first-child { position: absolute; clip-path: inset(50%); }

/* On a phone the drafts go three abreast. */
@container (max-width: 40rem) {
  #targets :is(th, td) { flex: 0 0 33.3%; padding-inline: 0.3rem; }
}
