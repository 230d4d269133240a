.map { flex: 1 1 auto; width: 100%; min-height: 0; overflow: visible; }
.land { fill: #1a3c3f; stroke: #2c585b; stroke-linejoin: round; }

.thread { fill: var(--language); }

.thread path {
  fill: none;
  stroke: var(--language);
  stroke-width: 1.3;
  stroke-dasharray: 1;
  opacity: 0.75;
}

.ringing { fill: var(--language); }
.ripple { fill-opacity: 0.1; stroke: var(--language); stroke-dasharray: 2 3; }
.explained .ripple { fill-opacity: 0.25; stroke-width: 2; stroke-dasharray: none; }

.walls { fill: var(--night); stroke: #e6f0ee; stroke-width: 1.6; stroke-linejoin: round; }
.door { fill: #e6f0ee; }
.is-busy .walls { fill: var(--lamp); stroke: var(--lamp); }
.is-busy .door { fill: #7a5200; }
.home .is-busy { filter: drop-shadow(0 0 5px #ffc85799); }
.is-offline .walls, .cross { stroke: var(--alarm); stroke-width: 1.6; }

text {
  fill: #e6f0ee;
  stroke: var(--night);
  stroke-width: 3;
  stroke-linejoin: round;
  paint-order: stroke;
  font-size: 12px;
  font-weight: 600;
  text-anchor: middle;
}

.ring { border: 1px dashed; }

/* The names are drawn larger where the map is small. */
@media (max-width: 32rem), (max-height: 48rem), (75rem < width < 84rem) {
  text { font-size: 18px; translate: 0 6px; }
  .home .house { scale: 1.25; }
}

@media (prefers-reduced-motion: no-preference) {
  .thread path { animation: connect 0.35s ease-out; }
  .ripple { animation: ripple 1.2s ease-in-out infinite alternate; }
}

@keyframes connect { from { stroke-dashoffset: 1; } }
@keyframes ripple { to { scale: 0.85; } }

@media (forced-colors: active) {
  .land { fill: Canvas; stroke: GrayText; stroke-width: 0.5; }
  .thread path { opacity: 1; }
  .ripple { fill: none; }
  .walls { fill: Canvas; }
  .walls, .is-busy .walls { stroke: CanvasText; }
  .door { fill: CanvasText; }
  text { fill: CanvasText; stroke: Canvas; }
  .ring { color: CanvasText; }
}
