.record { width: min(32rem, 100vw - 1rem); max-width: none; padding: 1rem }
header { display: flex; align-items: center; justify-content: space-between }
h2 { margin: 0; outline: none; font: 700 1.5rem var(--font-heading) }
h3 { margin: 0.9rem 0 0.3rem; color: var(--gold); font-size: 1rem }
p, dl, dd { margin: 0 }

.totals { display: flex; gap: 2.5rem; margin-top: 0.5rem }
.totals dd { font: 700 1.5rem var(--font-heading) }

.tallies { display: grid; grid-template-columns: 1fr 1fr; gap: 0.2rem 1.25rem }
.tallies div { display: flex; flex-wrap: wrap; justify-content: space-between }
.tallies dt { color: var(--foreground); font-size: inherit; font-weight: 400 }
.tallies dd { font-variant-numeric: tabular-nums }

@media (max-width: 36rem) {
  .tallies { column-gap: 0.75rem; font-size: 0.8rem }
}
