.track { position: relative; display: flex; border-radius: 5px; background-color: var(--secondary) }
.bar { display: flex; justify-content: end; overflow: hidden; border-radius: 4px; background: var(--project); box-shadow: 0 0 0 1px var(--background); print-color-adjust: exact }

.week-bar { margin-inline: 0; padding-block: 1rem .75rem }
.week-bar .track { height: 2rem }
.week-bar figcaption { margin-top: .6rem; color: var(--muted-foreground); font-size: .875rem }
.key { display: inline-block; width: 1.4em; height: .9em; margin-inline-end: .5em; border-radius: 3px; background-color: var(--input); vertical-align: -.1em }
.threshold { position: absolute; inset: -1.3rem auto -.3rem 0; padding-right: .4rem; border-right: 2px solid var(--foreground); font-size: .75rem; font-weight: 600; text-align: right; white-space: nowrap; pointer-events: none }

.day-bar { height: 1.1rem; background-image: linear-gradient(to left, var(--background) 1px, transparent 1px) }
.day-bar .bar { position: absolute; inset-block: 0; min-width: 2px }
.axis { display: flex; color: var(--muted-foreground); font-size: .7rem }
.axis div { flex: 1; container-type: inline-size; white-space: nowrap }

/* Where a tick is too narrow for its hour, only every second or third one is named. */
@container (1.9rem <= width < 4rem) { .axis :is(:nth-child(even), :last-child) > span { display: none } }
@container (width < 1.9rem) { .axis :is(:not(:nth-child(3n + 1)), :nth-last-child(-n + 2)) > span { display: none } }
