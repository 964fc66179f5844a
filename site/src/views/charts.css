.panel { grid-template-rows: auto 1fr; gap: 0.25rem; break-inside: avoid }
p { font-size: 0.88rem }
p.axis { color: var(--muted-foreground); font-size: 0.78rem; text-align: center }

.plot {
  position: relative;
  height: 10rem;
  margin: 1.3rem 0.75rem 1.3rem;
  border-bottom: 1px solid var(--muted-foreground);
  font-size: 0.75rem;
  font-variant-numeric: tabular-nums;
  print-color-adjust: exact;

  span { position: absolute; white-space: nowrap }
}

.x-tick { top: calc(100% + 0.2rem); translate: -50%; color: var(--muted-foreground) }
.y-tick { right: calc(100% + 0.4rem); translate: 0 50%; color: var(--muted-foreground) }

.chance { margin-inline: 2.5rem 3.9rem; border-top: 1px solid var(--border) }
svg { position: absolute; width: 100%; height: 100%; overflow: visible }
polygon { fill: var(--people); fill-opacity: 0.12 }
polyline { fill: none; stroke: var(--people); stroke-width: 2.5px; stroke-linejoin: round; vector-effect: non-scaling-stroke }

/* The dot and the curve can be anywhere in the plot, so the words are beside it. */
.goal {
  inset-inline: 0;
  height: 0;
  border-top: 1px dashed var(--foreground);

  b { position: absolute; left: calc(100% + 0.6rem); translate: 0 -50%; font-weight: 600 }
}

.ceiling { right: 0; max-width: 100%; overflow: hidden; padding-bottom: 0.15rem; color: var(--full); font-weight: 600; text-overflow: ellipsis }

.marker {
  width: 0.85rem;
  height: 0.85rem;
  border: 2px solid var(--paper);
  border-radius: 50%;
  background: var(--foreground);
  translate: -50% 50%;
}

.turnout { display: flex }
.column { position: relative; display: flex; flex: 1; align-items: end; justify-content: center }
.column .x-tick { left: 50% }
.bar { width: calc(100% - 2px); max-width: 4rem; border-radius: 3px 3px 0 0; background: var(--people) }
.bar.short { background: var(--deadline) }
.column:is(:hover, :focus-visible) .bar { filter: brightness(1.2) }

.order {
  inset-block: 0;
  border-left: 1px dashed var(--foreground);
  pointer-events: none;

  b { position: absolute; top: -0.2rem; left: 0.3rem; font-weight: 600 }
  &.flipped b { right: 0.3rem; left: auto }
}

/* On two lines the words leave more room for the plot, and for the name of the stage that stops it. */
@media (max-width: 40rem) {
  .chance { margin-right: 2.1rem }
  .goal b { width: min-content; line-height: 1.1; white-space: normal }
}
