.pace { display: flex; flex: 0 1 32rem; flex-wrap: wrap; align-items: center; gap: 0.5rem 0.75rem; min-width: 0 }

label { display: flex; align-items: center; gap: 0.5rem; font-size: 0.88rem; white-space: nowrap }
input[type="number"] { width: 5rem }
input[type="range"] { flex: 1 1 9rem; min-width: 0 }

p.pace-result { flex-basis: 100%; min-width: 0; margin-top: 0.25rem }
strong { color: var(--full); overflow-wrap: anywhere }

@media print {
  .pace { display: none }
}
