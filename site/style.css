@import "stet/look";

/* The build works out the page's colors from this one. `stet doc PAGE-PARTS.look` has the other settings, and the classes. */
@palette { color: #17507e; gray: cool }

.sign-in { width: 100%; max-width: 24rem; margin-inline: auto }
.signed-out { visibility: hidden }
.sign-in-again { width: 26rem; border: 0; background: none; box-shadow: none }
.sign-in-again[open] { display: grid; gap: 1rem }
.sign-in-again > .row { order: -1 }
.sign-in-again::backdrop { background: var(--background) }
fieldset[name=code] { display: contents }

.me { display: flex; align-items: center; gap: .5rem; color: inherit; text-decoration: none }
.sail-number { margin-inline-start: .5em; color: var(--muted-foreground); font-size: .85em; font-weight: 400 }
.boat-names { display: grid; grid-template-columns: 2fr 1fr; gap: .75rem }
.boat-figures { display: grid; grid-template-columns: repeat(3, 1fr); gap: .75rem }
.columns.top { align-items: start }
.refusal { justify-items: center; align-items: center; margin-top: 12vh; padding: 2rem; text-align: center }
.refusal > svg { width: 2.5rem; height: 2.5rem; color: var(--primary-text) }
.refusal h1 { font-size: 1.35rem }
.boat-name { font-weight: 600 }
.why { display: grid; gap: .25rem; padding-block: .4rem }
.reason a { white-space: nowrap }

.proposal { max-width: none; gap: 1.75rem }
.limit-picker .amount { width: 8.5rem; font-weight: 600 }
/* A thumb's middle stops half its width from each end, so the slider overhangs the axis by that. */
.limit-slider { width: calc(100% + 16px); max-width: none; margin-inline: -8px }
.affected > li { align-items: start }
.excluded-boat { display: flex; flex-wrap: wrap; gap: 0 .6rem; margin: .15rem 0 0 }
.excluded-boat .muted { font-size: .85em; align-self: center }
.tight { --gap: .5rem }
.roomy { --gap: 1.5rem }

.eyebrow { display: flex; align-items: center; gap: .6rem; font-weight: 600 }
.motive { max-width: 46rem; white-space: pre-line; overflow-wrap: anywhere }
.outcome, .forecast { font-weight: 500 }
.badge.no-vote { background: none; box-shadow: inset 0 0 0 1px var(--border); color: var(--muted-foreground) }
.roll { display: grid; grid-template-columns: auto 1fr; gap: .35rem 1rem; margin: 0; padding-top: 1rem; border-top: 1px solid var(--border) }
.roll dt { color: var(--muted-foreground); font-weight: 400 }
.roll dd { margin: 0 }
