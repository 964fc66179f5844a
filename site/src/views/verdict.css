.verdict {
  display: grid;
  gap: 1rem;
  padding: 1.25rem 1.5rem;
  border-radius: 0.75rem;
  background: #0d4742;
  color: #fff;
  transition-property: background-color, opacity;
  transition-duration: 0.3s, 0.2s;
}

.verdict > button { justify-self: start }
.unlogged { display: flex; flex-wrap: wrap; align-items: center; gap: 0.5rem 0.75rem; margin: 0; padding-top: 0.75rem; border-top: 1px solid #ffffff40; font-weight: 600 }

.bar, .jump { display: none }

@media screen and (max-width: 62rem) {
  .jump { display: inline-flex }

  .bar {
    position: sticky;
    top: 0.5rem;
    z-index: 5;
    display: flex;
    align-items: center;
    justify-content: space-between;
    gap: 0.5rem;
    padding: 0.6rem 0.9rem;
    border-radius: 0.75rem;
    background: #0d4742;
    color: #fff;
    font-weight: 600;
  }
}

.out-of-reach { background: #6e231d }

h2 { margin: 0; font-size: clamp(1.6rem, 3vw, 2.5rem); line-height: 1.15 }
.lead { margin: 0 0 0.15rem; color: #ffffffcc; font-size: 1.05rem }
.rest-of-today { margin: 0.3rem 0 0 }

dl { display: flex; flex-wrap: wrap; gap: 0.75rem 2.5rem; margin: 0 }
dt { color: #ffffffcc; font-size: 0.8rem; font-weight: 400 }
dd { margin: 0; font-size: 1.35rem; font-weight: 600; font-variant-numeric: tabular-nums }

@media (max-width: 40rem) {
  .verdict { padding: 1rem }
  dl { display: grid; grid-template-columns: 1fr 1fr; align-items: end; gap: 0.75rem }
}

@media print {
  .verdict { print-color-adjust: exact }
}
