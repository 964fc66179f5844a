/* Each row is only ruled off, and its handle sits beside the name, to leave the fields the full width. */
.stages > :global(li) {
  position: relative;
  padding: 0.4rem 0;
  border: 0;
  border-top: 1px solid var(--border);
  border-radius: 0;
  background: var(--paper);
}

.stages > :global(li) > :global(button) { position: absolute; top: 0.5rem; left: -0.4rem }

.fixed > :global(li) > :global(button) { display: none }
.fixed .title { margin-inline-start: -0.35rem }

.stage { display: grid; grid-template-columns: minmax(0, 1fr); flex: 1; gap: 0.4rem; min-width: 0 }

.title { display: flex; align-items: center; gap: 0.25rem; margin-inline-start: 1.5rem }

.title input {
  flex: 1;
  min-width: 0;
  padding-inline: 0.35rem;
  background: none;
  box-shadow: none;
  font-weight: 600;

  &:not(:hover, :focus) { border-color: transparent }
}

.fields { --across: 4 }
.fields :global(label) { white-space: nowrap }
.fields :global(input) { padding-inline: 0.5rem 0.1rem }

.share { display: flex; align-items: center; justify-content: space-between; gap: 0.5rem; font-size: 0.85rem }

.weekdays { display: grid; grid-template-columns: repeat(7, 1fr); gap: 0.2rem }

.weekdays button {
  padding: 0.25rem 0;
  border: 1px dashed var(--border);
  border-radius: 0.35rem;
  color: var(--muted-foreground);
  font-size: 0.75rem;
  text-align: center;

  &[aria-pressed="true"] {
    border-color: transparent;
    background: color-mix(in srgb, var(--people) 15%, transparent);
    color: var(--people);
    font-weight: 600;
    opacity: 1;
  }
}

.panel { display: flex; flex-direction: column }
footer { display: grid }
.more { display: none }

/* The sign sticks to the foot of the column, until the end of the stages comes up and covers it. */
@media screen and (width > 62rem) {
  .more, footer { margin-inline: -1rem; border-radius: 0 0 0.7rem 0.7rem }

  .more {
    position: sticky;
    bottom: 0;
    z-index: 1;
    display: flex;
    align-items: center;
    justify-content: center;
    gap: 0.4rem;
    height: 2.25rem;
    background: var(--people);
    color: var(--paper);
    font-weight: 600;
  }

  footer { position: relative; z-index: 2; margin-block: -3rem -1rem; padding: 0 1rem 1rem; background: var(--paper) }
}
