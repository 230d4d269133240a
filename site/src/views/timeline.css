.timeline { margin-inline: 0.6rem; }
.chart { position: relative; padding-bottom: 0.6rem; }
.chart:has(:focus-visible) { outline: 2px solid var(--ring); outline-offset: 3px; }
svg { display: block; width: 100%; height: 3rem; margin-top: 0.4rem; fill: #5c9693; }
.queued { --swatch: #5c9693; }
.gone { --swatch: var(--alarm); }

.hang-up, .needle { position: absolute; bottom: 0; translate: -50%; pointer-events: none; }
.hang-up { width: 6px; height: 6px; border-radius: 50%; background: var(--alarm); }
.needle { width: 2px; height: 3.5rem; background: var(--lamp); }

.needle::before {
  content: "";
  position: absolute;
  inset: -5px -4px auto;
  height: 10px;
  border-radius: 50%;
  background: inherit;
}

/* The real slider lies unseen over the chart. Its thumb has no width, so that the needle meets
   the pointer. */
input {
  position: absolute;
  inset: 0;
  width: 100%;
  height: 100%;
  margin: 0;
  opacity: 0;
  cursor: ew-resize;
}

input::-webkit-slider-thumb { width: 1px; height: 5rem; border: 0; }
input::-moz-range-thumb { width: 1px; height: 5rem; border: 0; }

@media (forced-colors: active) {
  .hang-up, .needle { forced-color-adjust: none; }
  .needle { background: CanvasText; }
}
