.log { display: grid; grid-template-columns: minmax(0, 1fr); gap: 0.75rem; outline: none }
.log > header { display: flex; align-items: center; justify-content: space-between; gap: 1rem; font-size: 0.88rem }
.log > header button { flex: none }
.typed-in { font-size: 0.88rem }

.log-table { --background: var(--paper); --row-background: var(--paper); --field-width: 3.1rem }
.log-table :global(:is(th, td)) { padding: 0.3rem 0.4rem }

.day { font-weight: 600; white-space: nowrap }
.note { display: block; white-space: normal }
.today { color: var(--people); font-weight: 600 }

.counts { display: grid; grid-template-columns: repeat(3, var(--field-width)); gap: 0.15rem }
.counts small { color: var(--muted-foreground); font-size: 0.72rem; font-weight: 400; text-align: center; white-space: nowrap }
.stage-heading span { display: block; width: calc(3 * var(--field-width)); overflow-wrap: anywhere; white-space: normal }

label { gap: 0 }
input { width: var(--field-width); min-width: 0; padding-inline: 0.2rem; font-variant-numeric: tabular-nums; text-align: center; appearance: textfield }
input::-webkit-inner-spin-button { display: none }

input[aria-invalid="true"] { border-color: var(--deadline); box-shadow: inset 0 0 0 1px var(--deadline) }

/* Each stage's cell keeps a line free for a mistake, so that one moves no field. */
.log-table :global(td:nth-child(n + 3)) { position: relative }
.log-table :global(tbody td) { padding-bottom: 1.1rem }
.mistake { position: absolute; right: 0.4rem; bottom: 0.1rem; color: var(--deadline); font-size: 0.8rem; font-weight: 600; line-height: 1.2; white-space: nowrap }

/* The headings and the dates stay in sight of a long log, and mustn't cover the field in use. */
@media (width > 48rem) {
  .log-table { max-height: max(16rem, 50dvh); scroll-padding: 5rem 0 0.5rem 8rem }
  label small, .card-label { display: none }
}

/* Here the table turns each day into a card, which has no headings. */
@media (width <= 48rem) {
  .log > header { flex-direction: column; align-items: start; gap: 0.5rem }
  .log-table { --field-width: 3.4rem }
  .log-table :global(tbody td) { display: flex; flex: 1 0 100%; flex-wrap: wrap; align-items: center; justify-content: space-between; gap: 0 0.5rem; padding: 0.1rem 0 }
  .log-table :global(td::before) { content: none }
  .log-table :global(tbody td:nth-child(n + 3)) { padding-bottom: 1.1rem }
  .mistake { right: 0 }
  .card-label { flex: 1; min-width: 0; font-size: 0.88rem; overflow-wrap: anywhere; text-align: start; white-space: normal }
  .log-table :global(td:nth-child(3) .card-label) { margin-top: 1.1rem }
  .log-table :global(td:nth-child(n + 4) label small) { display: none }
}

@media print {
  .log-table { max-height: none }
}
