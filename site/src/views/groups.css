.groups { display: grid; gap: 0.4rem; outline: none }
.groups:empty { display: none }

.fields { grid-template-columns: 3.6rem minmax(0, 1fr) 5.4rem auto; gap: 0 0.25rem }
.fields :global(:is(input, select)) { padding-inline: 0.35rem 0.1rem; font-size: 0.85rem }
.fields button { align-self: end; margin-bottom: 0.15rem }
.fields p { grid-column: 1 / -1 }

.too-late { color: var(--deadline); font-weight: 600 }
