@import "stet/look";

@palette { color: #17507e; gray: cool }

:root { --font-heading: Charter, "Bitstream Charter", "Iowan Old Style", Cambria, Georgia, serif; --font-size: 15px }

/* The frame */
.masthead { --background: #0f2c47; --sidebar: #0f2c47; --accent: #24496b; --secondary: #24496b; --border: #24496b; --muted-foreground: #b9cbdc; background: var(--background) }
.masthead nav a svg { color: inherit }
.me { display: flex; align-items: center; gap: .5rem; color: inherit; text-decoration: none }
.me .wide-only { max-width: 12rem; overflow: hidden; text-overflow: ellipsis; white-space: nowrap }
/* A measurer's bar would otherwise run off a tablet's edge. */
@media (width < 72rem) { .me .wide-only { display: none } }
@media (48rem < width < 60rem) { .masthead nav a svg { display: none } }
.columns.top { align-items: start }
.tight { --gap: .5rem }
.roomy { --gap: 1.5rem }
.eyebrow { display: flex; align-items: center; gap: .6rem; margin-bottom: .3rem; font-weight: 600 }
h1, h2, h3, p, .list li > div, .toast { overflow-wrap: anywhere }
.wrapping > li { flex-wrap: wrap }
.wrapping > li > div { flex-basis: 14rem }
/* The look would cut a row's small print short, and it may be all that tells two rows apart. */
.list small { white-space: normal }
/* A table's column is as wide as its longest cell, so one long name would push the others off. */
.name-cell { display: inline-block; width: max-content; max-width: 9rem; white-space: normal; overflow-wrap: anywhere }

/* Accounts */
.sign-in { width: 100%; max-width: 24rem; margin-inline: auto }
.signed-out { visibility: hidden }
.sign-in-again { width: 26rem; border: 0; background: none; box-shadow: none }
.sign-in-again[open] { display: grid; gap: 1rem }
.sign-in-again > .row { order: -1 }
.sign-in-again::backdrop { background: var(--background) }
fieldset[name=code] { display: contents }
.refusal { justify-items: center; align-items: center; margin-top: 12vh; padding: 2rem; text-align: center }
.refusal > svg { width: 2.5rem; height: 2.5rem; color: var(--primary-text) }
.refusal h1 { font-size: 1.35rem }
.people > li { align-items: center; gap: .5rem .75rem }
.people > li > div { flex-basis: 11rem }

/* Classes */
.class-picker { min-width: 0; max-width: 100% }
.class-picker label { grid-template-columns: minmax(0, 1fr) }
.class-picker select { width: 100%; text-overflow: ellipsis }
.prospects { margin-block: 0 }
.prospects > li > div { flex-basis: 8rem }
/* A filter's choices would otherwise run off a phone's edge. */
[popover] label { white-space: normal; overflow-wrap: anywhere }
[popover] label > input { flex: none }

/* Boats */
.boat-name { font-weight: 600 }
.sail-number { margin-inline-start: .5em; color: var(--muted-foreground); font-size: .85em; font-weight: 400 }
.boat-names { display: grid; grid-template-columns: 2fr 1fr; gap: .75rem }
.boat-figures { display: grid; grid-template-columns: repeat(auto-fit, minmax(7.5rem, 1fr)); gap: .75rem }
.buyer { padding-block: .3rem; white-space: normal; overflow-wrap: anywhere }
.buyer small { display: block; color: var(--muted-foreground) }
[aria-checked=true] > .buyer { color: var(--primary-text); font-weight: 600 }
.handover p { margin-block: 0 }
.handover [role=listbox] { grid-auto-rows: max-content; max-height: min(18rem, 35dvh); overflow-y: auto }
.why { display: grid; gap: .25rem }
.reason a { white-space: nowrap }

@media (width >= 40rem) {
  .why { padding-block: .4rem }
}

/* Proposals */
.proposal { max-width: none; gap: 1.75rem }
.limit-picker .amount { width: 8.5rem; font-weight: 600 }
/* A thumb's middle stops half its width from each end, so the slider overhangs the axis by that. */
.limit-slider { width: calc(100% + 16px); max-width: none; margin-inline: -8px }
.affected > li { align-items: start }
.excluded-boat { display: flex; flex-wrap: wrap; gap: 0 .6rem; margin: .15rem 0 0 }
.excluded-boat .muted { align-self: center; font-size: .85em }

/* Ballots */
hgroup > .ballot-class { color: var(--foreground); font-size: 1.1rem; font-weight: 600 }
.motive { max-width: 46rem; margin-block: 1rem 1.25rem; padding: 0 1rem; border-inline-start: 3px solid var(--ring); color: inherit; font: italic 1.15rem/1.5 var(--font-heading); white-space: pre-line; overflow-wrap: anywhere }
.outcome { max-width: none; margin-bottom: 1.25rem }
.outcome, .forecast { font-weight: 500 }
.badge.no-vote { background: none; box-shadow: inset 0 0 0 1px var(--border); color: var(--muted-foreground) }
