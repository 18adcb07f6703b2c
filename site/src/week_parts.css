.slice { display: grid; grid-template-columns: minmax(0, 1fr) auto; align-items: start; gap: .15rem .5rem; padding-top: .75rem; border-top: 1px solid var(--border); overflow-wrap: anywhere }
.slice p, .slice small { grid-column: 1 / -1; margin: 0 }

.history-title { margin-block: .75rem 0; font-size: 1rem }
.history { display: grid; gap: .7rem; padding: 0; list-style: none; font-size: .85rem }
.history li { padding-inline-start: .75rem; border-inline-start: 2px solid var(--border); overflow-wrap: anywhere }
.history p { margin: 0 }

.week-picker { --gap: .35rem; flex-wrap: nowrap }
