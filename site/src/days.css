/* The ruler, the days and their entries share four columns: when, what, how long, and buttons. */
.days { display: grid; grid-template-columns: 8.5rem minmax(0, 1fr) 4.25rem auto; column-gap: .6rem }
.ruler, .day, .entry { display: grid; grid-column: 1 / -1; grid-template-columns: subgrid; align-items: center }
.timeline { grid-column: 2 }
.ruler { padding-bottom: .25rem }
.day { grid-auto-rows: minmax(1.8rem, auto); padding-block: .55rem; border-top: 1px solid var(--border) }
.entry { align-items: baseline; padding-top: .35rem }
.entry .buttons { align-self: start; margin-block: -.25rem }
.day h3 { margin: 0; font-size: .9rem }
.today h3 { color: var(--primary-text) }
.to-come h3 { color: var(--muted-foreground); font-weight: 400 }
.to-come .timeline { opacity: .45 }
.times { color: var(--muted-foreground); font-size: .8rem; white-space: nowrap }
.what { display: flex; flex-wrap: wrap; align-items: center; gap: 0 .5rem; overflow-wrap: anywhere }
.day-total, .length { font-variant-numeric: tabular-nums; text-align: end; white-space: nowrap }
.length { color: var(--muted-foreground) }
.buttons { display: flex; justify-content: end; gap: .15rem }

@media (width < 40rem) {
  .days { grid-template-columns: 6rem minmax(0, 1fr) 4.25rem auto }
  .day .timeline { grid-area: 2 / 1 / auto / -1 }
  .day-total { grid-column: 3 }
  .entry { padding-block: .25rem }
  .times { grid-column: 1 / 3 }
  .what { grid-area: 2 / 1 / auto / -1 }
  .ruler .timeline { grid-column: 1 / -1 }
}
