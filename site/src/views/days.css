.day-by-day { display: grid; grid-template-columns: minmax(0, 1fr); gap: 0.6rem; margin: 0; padding: 0 }
.day-by-day > button { justify-self: start }

.day-table { --background: var(--paper); --row-background: var(--paper) }
.day-table :global(.wrap) { min-width: 11rem; font-size: 0.85rem }
