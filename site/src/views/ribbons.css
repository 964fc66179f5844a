svg { position: absolute; inset: 0; z-index: 1; width: 100%; height: 100%; pointer-events: none }

/* The drawing is stretched to fit the calendar, so a width is measured against a day's column. */
path {
  fill: none;
  stroke: var(--people);
  stroke-width: max(1px, var(--width) * 1cqw / var(--days));
  vector-effect: non-scaling-stroke;
  stroke-opacity: 0.26;
  transition: stroke-opacity 0.15s;
}

.late { stroke: var(--muted-foreground); stroke-opacity: 0.18 }
.tracing path { stroke-opacity: 0.07 }
.tracing .traced { stroke-opacity: 0.7 }
