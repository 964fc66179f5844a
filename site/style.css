@import "stet/look";

@palette { color: #0f6e66; gray: warm }

:root {
  --radius: 0.5rem;
  --font-size: 15px;

  --desk: light-dark(#f6f3ec, #141413);
  --paper: light-dark(#ffffff, #1e1e1c);

  /* Teal is people on their way, amber is a stage that's full, and red is a deadline. */
  --people: light-dark(#0f6e66, #58cfc0);
  --full: light-dark(#9a5b00, #f2b650);
  --full-fill: light-dark(#fbdc9c, #5c4212);
  --deadline: light-dark(#b8322a, #ff8d82);
}

html, body { background: var(--desk) }

.masthead {
  display: flex;
  flex-wrap: wrap;
  align-items: center;
  gap: 0.5rem 0.75rem;
  padding: 0.75rem 1.25rem;

  h1 { margin: 0 auto 0 0; font-size: 1.25rem }
}

.workspace {
  display: grid;
  grid-template-columns: 21rem minmax(0, 1fr);
  align-items: start;
  gap: 1rem;
  max-width: 110rem;
  margin-inline: auto;
  padding: 0 1.25rem 2rem;
}

.inputs, .results { display: grid; grid-template-columns: minmax(0, 1fr); gap: 1rem }

/* The answer stays in sight while a stage far down the list is changed. The column's foot is in the
   window even under the masthead, since the sign of more stages is there. */
.inputs { position: sticky; top: 1rem; max-height: calc(100dvh - 4.25rem); overflow-y: auto; scroll-padding-bottom: 3rem; scrollbar-width: thin }

/* The log is never out of date, so it isn't dimmed while it's being typed in. */
.results > *, .log > .holdup { transition: opacity 0.2s }
.results[aria-busy="true"] > :not(:has(.log)), [aria-busy="true"] .log > .holdup { opacity: 0.55; transition-delay: 0.4s }

.panel {
  display: grid;
  grid-template-columns: minmax(0, 1fr);
  align-content: start;
  gap: 0.75rem;
  padding: 1rem;
  border: 1px solid var(--border);
  border-radius: 0.75rem;
  background: var(--paper);

  h2 { margin: 0; font-size: 1.15rem }
  p { margin: 0 }
  > header { display: flex; flex-wrap: wrap; align-items: center; justify-content: space-between; gap: 0.5rem 1.5rem }
}

.charts { display: grid; grid-template-columns: repeat(auto-fit, minmax(min(20rem, 100%), 1fr)); gap: 1rem }

.fields {
  display: grid;
  grid-template-columns: repeat(var(--across, 2), minmax(0, 1fr));
  align-items: start;
  gap: 0.6rem 0.5rem;

  label { gap: 0.2rem; font-size: 0.8rem }
  input { width: 100%; min-width: 0; font-size: 0.95rem; font-variant-numeric: tabular-nums }
}

.method {
  display: block;
  padding-block: 0.25rem;

  ul { display: grid; gap: 0.4rem; max-width: 48rem; margin-block: 0 0.75rem; padding-left: 1.1rem }
}

@media (max-width: 62rem) {
  #order { scroll-margin-top: 4.5rem }
  .masthead { padding-inline: 0.75rem }
  .workspace { grid-template-columns: minmax(0, 1fr); padding-inline: 0.75rem }
  .inputs { position: static; order: 1; max-height: none; overflow: visible }
}

@media print {
  html, body { background: none }
  .toolbar, .inputs { display: none }
  .workspace { grid-template-columns: minmax(0, 1fr) }
}
