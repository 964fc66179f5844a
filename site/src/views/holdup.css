.holdup {
  gap: 0.5rem;
  border-color: color-mix(in srgb, var(--full) 45%, transparent);
  background: color-mix(in srgb, var(--full-fill) 35%, var(--paper));
}

h2 { display: flex; align-items: center; gap: 0.5rem; overflow-wrap: anywhere }
h2 :global(svg) { flex: none; color: var(--full) }

.remedies { display: flex; flex-wrap: wrap; align-items: center; gap: 0.5rem }
.remedies span { font-weight: 600 }

.remedies button {
  max-width: 100%;
  height: auto;
  border: 1px solid var(--full);
  background: var(--paper);
  font-weight: 600;
  text-align: start;
  white-space: normal;
  overflow-wrap: anywhere;

  &:hover { background: var(--full-fill) }
}
