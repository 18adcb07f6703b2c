@import "stet/look";

@palette { color: #2456a6; gray: cool }

/* Signing in */
.lobby { width: min(24rem, 100% - 2rem); margin-inline: auto; padding: 14vh 0 2rem }
.wordmark { display: flex; align-items: center; justify-content: center; gap: .5rem; color: var(--primary-text); font-size: 1.5rem; font-weight: 650; text-decoration: none }
.wordmark svg { width: 1.75rem; height: 1.75rem }
.sign-in { width: 100%; max-width: 24rem; margin-inline: auto }
.signed-out { visibility: hidden }
.sign-in-again { width: 26rem; border: 0; background: none; box-shadow: none }
.sign-in-again[open] { display: grid; gap: 1rem }
.sign-in-again > .row { order: -1 }
.sign-in-again::backdrop { background: var(--background) }
fieldset[name=code] { display: contents }

/* The frame */
.me { flex-wrap: nowrap }
.me a { overflow: hidden; color: inherit; text-decoration: none; text-overflow: ellipsis; white-space: nowrap }
.with-aside { display: grid; grid-template-columns: minmax(0, 1fr); align-items: start; gap: 2rem }
@media (width >= 72rem) { .with-aside { grid-template-columns: minmax(0, 1fr) 18.5rem } }
.with-aside aside .card > button { width: 100%; justify-content: center }
[role=tablist] { flex-wrap: wrap; row-gap: 0 }
.alert { max-width: none; overflow-wrap: anywhere }
.stats { margin-block: 1.25rem }
@media (width < 40rem) {
  .stats { grid-template-columns: repeat(auto-fit, minmax(6rem, 1fr)); gap: .75rem }
  .stats:has(> :nth-child(4)) { grid-template-columns: 1fr 1fr }
  .stats dd { font-size: 1.3rem }
}
dialog:has(.when-fields) { width: 32rem }
[role=combobox] { width: 100% }
.password { max-width: 26rem }
.settings { align-items: start }

/* A day and two short fields, which take two lines on a phone. */
.when-fields { display: grid; grid-template-columns: repeat(2, minmax(0, 1fr)); gap: 1rem .75rem }
@media (width < 40rem) { .when-fields > :first-child { grid-column: 1 / -1 } }
@media (width >= 40rem) { .when-fields { grid-template-columns: minmax(0, 1.25fr) repeat(2, minmax(0, 1fr)) } }

/* A project has the same color wherever it's drawn. */
.color-1 { --project: var(--chart-1) }
.color-2 { --project: var(--chart-2) }
.color-3 { --project: var(--chart-3) }
.color-4 { --project: var(--chart-4) }
.color-5 { --project: var(--chart-5) }
.color-6 { --project: var(--chart-6) }
.color-7 { --project: var(--chart-7) }
.color-8 { --project: var(--chart-8) }
.project-name { font-weight: 550 }
.project-name::before { content: ""; display: inline-block; width: .7em; height: .7em; margin-inline-end: .5em; border-radius: .2em; background: var(--project) }
.overtime { background-image: repeating-linear-gradient(135deg, #0009 0 3px, transparent 3px 7px) }
