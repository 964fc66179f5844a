.tally { display: grid; grid-template-columns: repeat(auto-fit, minmax(min(22rem, 100%), 1fr)); align-items: start; gap: 0.5rem 2.5rem; margin-top: 0.5rem }
h3 { grid-column: 1 / -1; margin: 0; font-size: 1rem }

.by-stage { --background: var(--paper); --row-background: var(--paper) }
.by-stage :global(:is(th, td)) { min-width: 0; padding: 0.35rem 0.4rem }
.by-stage :global(th) { white-space: normal }
.by-stage :global(.wrap) { overflow-wrap: anywhere }

dl { display: grid; grid-template-columns: 1fr 1fr; align-items: end; gap: 0.75rem; margin: 0.5rem 0 0 }
dt { color: var(--muted-foreground); font-size: 0.8rem; font-weight: 400 }
dd { margin: 0; font-size: 1.35rem; font-weight: 600; font-variant-numeric: tabular-nums }
.too-late { color: var(--deadline) }
