.timeline { flex: 1; display: grid; grid-template-columns: minmax(0, 1fr); gap: 0.25rem; min-width: 0 }
.legend { display: flex; gap: 0.8rem; color: var(--muted-foreground); font-size: 0.85rem; white-space: nowrap }
.legend b { color: var(--foreground) }
.legend .wide-only { overflow: hidden; text-overflow: ellipsis }
.key::before { content: ""; display: inline-block; width: 0.9rem; margin-right: 0.3rem; border-top: 3px solid var(--belt); vertical-align: middle }
.clock { margin-left: auto; font-variant-numeric: tabular-nums }

.chart { --chart-height: 4.6rem; position: relative; height: var(--chart-height); border-radius: 4px; background: rgb(255 255 255 / 0.06) }
svg, input { position: absolute; inset: 0; width: 100%; height: 100% }
.safe { fill: #5fd0a8; opacity: 0.22 }
.doomed { fill: #ff6a52; opacity: 0.22 }
.lost { fill: white; opacity: 0.1 }

polyline {
  fill: none;
  stroke: color-mix(in srgb, var(--belt) 75%, white);
  stroke-width: 2;
  stroke-linejoin: round;
  vector-effect: non-scaling-stroke;
}

/* The slider lies over the chart, and its thumb is the playhead. */
input { appearance: none; margin: 0; padding: 0; border: 0; background: none; cursor: ew-resize }
input::-webkit-slider-runnable-track { height: 100%; background: none }
input::-moz-range-track { background: none }
input::-webkit-slider-thumb { appearance: none; width: 4px; height: var(--chart-height); margin: 0; border: 0; border-radius: 2px; background: var(--gold) }
input::-moz-range-thumb { width: 4px; height: var(--chart-height); border: 0; border-radius: 2px; background: var(--gold) }

@media (max-width: 36rem), (max-height: 30rem) {
  .chart { --chart-height: 3.2rem }
}
