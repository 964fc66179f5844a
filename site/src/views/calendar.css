.scroller { overflow-x: auto; scrollbar-width: thin }

.calendar {
  --row-height: 4.75rem;
  --labels-width: 8.25rem;
  --dates-height: 3.5rem;
  --day-width: max(1.05rem, var(--digits) * 0.38rem + 0.28rem);

  display: grid;
  grid-template-columns: var(--labels-width) 1fr;
  min-width: calc(var(--labels-width) + max(20rem, var(--days) * var(--day-width)));
  max-width: calc(var(--labels-width) + var(--days) * 8rem);
  font-variant-numeric: tabular-nums;
}

.scroller, .legend {
  --closed: color-mix(in srgb, var(--foreground) 5%, transparent);
  --hatching: repeating-linear-gradient(135deg, color-mix(in srgb, var(--deadline) 15%, transparent) 0 10%, transparent 10% 50%) 0 0 / 8px 8px;
}

.labels {
  position: sticky;
  left: 0;
  z-index: 3;
  padding-top: var(--dates-height);
  background: var(--paper);

  div { display: grid; align-content: center; height: var(--row-height); padding-right: 0.5rem; border-top: 1px solid var(--border) }
  b { display: -webkit-box; overflow: hidden; overflow-wrap: anywhere; -webkit-box-orient: vertical; -webkit-line-clamp: 2; font-size: 0.88rem; font-weight: 600; line-height: 1.2 }
  small { color: var(--muted-foreground); font-size: 0.78rem; line-height: 1.3 }
}

/* The numbers shrink with their columns, so that six weeks fit on a laptop's screen. */
.days { container-type: inline-size }

.dates, .rows { font-size: clamp(0.62rem, 100cqw / var(--days) / max(2.4, var(--digits) * 0.8), 0.85rem) }
.dates, .cells { display: grid; grid-template-columns: repeat(var(--days), minmax(0, 1fr)) }

.date {
  display: grid;
  grid-template: 1.1rem 1fr / minmax(0, 1fr);
  height: var(--dates-height);

  .month { color: var(--muted-foreground); font-size: 0.72rem; font-weight: 600; justify-self: safe center; white-space: nowrap }

  button {
    display: grid;
    place-content: center;
    padding: 0;
    border-radius: 0.4rem 0.4rem 0 0;
    min-width: 0;
    font-size: 1.05em;
    font-weight: 600;
    line-height: 1.15;
    text-align: center;
    opacity: 1;

    &:enabled:hover { box-shadow: inset 0 0 0 1px var(--people) }
    &[aria-pressed="true"] { background: var(--closed); color: var(--muted-foreground); text-decoration: line-through }
  }

  small { color: inherit; font-size: 0.66rem; font-weight: 400 }
  &.last-day button { background: var(--deadline); color: var(--paper) }
  &.start button { background: var(--foreground); color: var(--paper) }
}

.rows { position: relative }
.cells { height: var(--row-height); border-top: 1px solid var(--border) }

.applications, .stage-row {
  position: relative;

  &::before {
    content: "";
    position: absolute;
    inset: 0 0 0 calc(100% * var(--days-in-time) / var(--days));
    background: var(--hatching);
  }
}

.cell {
  display: grid;
  grid-template: minmax(0, 1fr) / minmax(0, 1fr);
  place-items: center;

  > * { position: relative; z-index: 2; grid-area: 1 / 1 }
  &.closed { background: var(--closed) }
  &.last-day { box-shadow: inset -2px 0 var(--deadline) }
}

.count {
  width: 88%;
  border-radius: 0.3rem;
  background: var(--people);
  color: var(--paper);
  font-weight: 600;
  line-height: 1.45rem;
  text-align: center;
  cursor: default;
}

.count.full { background: var(--full-fill); box-shadow: inset 0 0 0 1px var(--full); color: var(--foreground) }
.late .count { background: var(--muted); box-shadow: inset 0 0 0 1px var(--border); color: var(--muted-foreground); font-weight: 400 }
.idle { width: 4px; height: 4px; border-radius: 50%; background: var(--border) }
.line { top: -1.2rem; padding-inline: 0.1em; border-radius: 0.3rem; background: var(--paper); color: var(--full); font-size: 0.85em; font-weight: 700; line-height: 1.2 }

.released {
  top: 1.45rem;
  width: 88%;
  border-radius: 0.6rem;
  background: var(--paper);
  box-shadow: inset 0 0 0 1.5px var(--people);
  color: var(--people);
  font-weight: 600;
  line-height: 1.2rem;
  text-align: center;
  cursor: default;

  &.missed { box-shadow: inset 0 0 0 1px var(--border); color: var(--muted-foreground); font-weight: 400 }
}

.flag {
  left: 100%;
  align-self: start;
  justify-self: start;
  padding: 0.1rem 0.5rem;
  border-radius: 0 0 0.4rem 0;
  background: var(--deadline);
  color: var(--paper);
  font-size: 0.75rem;
  font-weight: 600;
  white-space: nowrap;

  &.flipped { left: 0; justify-self: end; border-radius: 0 0 0 0.4rem }
}

.arrival { display: flex; align-items: center; justify-content: end }

/* It stays in sight when the start date's own column is scrolled out of it. */
.first-day {
  position: sticky;
  right: 0;
  z-index: 2;
  display: grid;
  padding: 0.2rem 0.7rem;
  font-size: 1rem;
  border-radius: 0.4rem;
  background: var(--foreground);
  color: var(--paper);
  font-weight: 600;
  line-height: 1.3;
  text-align: end;

  small { color: inherit; font-size: 0.78rem; font-weight: 400 }
  &.short { background: var(--deadline) }
}

.legend {
  display: flex;
  flex-wrap: wrap;
  gap: 0.25rem 1.1rem;
  margin: 0;
  padding: 0;
  font-size: 0.8rem;
  list-style: none;

  li { display: flex; align-items: center; gap: 0.35rem; margin: 0 }
}

.swatch {
  width: 0.9rem;
  height: 0.9rem;
  border-radius: 0.2rem;

  &.seen { background: var(--people) }
  &.full { background: var(--full-fill); box-shadow: inset 0 0 0 1px var(--full) }
  &.group { border-radius: 50%; box-shadow: inset 0 0 0 1.5px var(--people) }
  &.closed { background: var(--closed); box-shadow: inset 0 0 0 1px var(--border) }
  &.late { background: var(--hatching), var(--hatching); box-shadow: inset 0 0 0 1px var(--border) }
}

.caption { font-size: 0.8rem }

@media (max-width: 40rem) {
  .calendar { --labels-width: 6.5rem; --day-width: max(1.65rem, var(--digits) * 0.45rem + 0.4rem) }
  .first-day { max-width: calc(100vw - 10.25rem); font-size: 0.9rem }
}

@media print {
  .calendar, .legend { min-width: 0; print-color-adjust: exact }
}
