.slice-card { container-type: inline-size }
hgroup { flex: 1; min-width: 10rem; overflow-wrap: anywhere }
.body { display: grid; grid-template-columns: minmax(0, 1fr); align-items: start; gap: 1rem 2rem }
.comparison { display: grid; grid-template-columns: minmax(0, 1fr); gap: 1.5rem 2rem }
.comparison h3 { font-size: .95rem }
.alert, .body, .comparison, .comparison h3, .comparison p { margin: 0 }
.week { white-space: nowrap }

ul { margin: 0; padding: 0; list-style: none }
li { display: flex; flex-wrap: wrap; align-items: baseline; gap: 0 .75rem; margin: 0; padding-block: .45rem; border-top: 1px solid var(--border) }
.date { width: 5.5rem; font-weight: 550; white-space: nowrap }
.times { width: 9rem; white-space: nowrap }
.note { order: 1; flex: 1 0 60%; overflow-wrap: anywhere }
li .badge { order: 2 }
.length { min-width: 3.5rem; margin-inline-start: auto; font-variant-numeric: tabular-nums; text-align: end }

.summary { padding: 1rem; border-radius: var(--radius); background: var(--muted) }
dl { display: grid; gap: .4rem; margin: 0 }
dl :global(div) { display: flex; justify-content: space-between; align-items: baseline }
dl :global(dd) { margin: 0; font-size: 1.05rem; font-weight: 650 }
.decision:empty { display: none }
.decision button { flex: 1 }

@container (width >= 50rem) {
  .body { grid-template-columns: minmax(0, 1fr) 16rem }
  .body .note { flex-basis: 0 }
  .body .length { order: 3 }
  .comparison { grid-template-columns: repeat(2, minmax(0, 1fr)) }
}
