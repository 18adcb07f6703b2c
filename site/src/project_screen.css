.chart { display: grid; grid-auto-columns: minmax(0, 1fr); grid-auto-flow: column; padding: 1.5rem 0 .5rem; list-style: none; color: var(--muted-foreground); font-size: .75rem; text-align: center }
.chart li { margin: 0 }
.plot { display: flex; flex-direction: column; justify-content: end; height: 9rem; margin-bottom: .35rem; border-bottom: 1px solid var(--border) }
.total { color: var(--foreground); font-weight: 550; white-space: nowrap }
.column { flex: none; margin-inline: 14%; overflow: hidden; border-radius: 4px 4px 0 0; background: var(--project); print-color-adjust: exact }
@media (width < 40rem) { .chart { font-size: .65rem; word-spacing: 2rem } }
