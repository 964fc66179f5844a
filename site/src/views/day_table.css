.day-table { --background: var(--paper); --row-background: var(--paper) }
.day-table :global(.wrap) { min-width: 11rem; font-size: 0.85rem }

button { justify-self: start }
