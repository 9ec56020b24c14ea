@import "stet/look";

/* The build works out the page's colors from this one. `stet doc PAGE-PARTS.look` has the other settings, and the classes. */
@palette { color: #17507e; gray: cool }

.sign-in { width: 100%; max-width: 24rem; margin-inline: auto }
.signed-out { visibility: hidden }
.sign-in-again { width: 26rem; border: 0; background: none; box-shadow: none }
.sign-in-again[open] { display: grid; gap: 1rem }
.sign-in-again > .row { order: -1 }
.sign-in-again::backdrop { background: var(--background) }
fieldset[name=code] { display: contents }

.me { display: flex; align-items: center; gap: .5rem; color: inherit; text-decoration: none }
.sail-number { margin-inline-start: .5em; color: var(--muted-foreground); font-size: .85em; font-weight: 400 }
.boat-names { display: grid; grid-template-columns: 2fr 1fr; gap: .75rem }
.boat-figures { display: grid; grid-template-columns: repeat(3, 1fr); gap: .75rem }
.account { align-items: start }
.refusal { justify-items: center; align-items: center; margin-top: 12vh; padding: 2rem; text-align: center }
.refusal > svg { width: 2.5rem; height: 2.5rem; color: var(--primary-text) }
.refusal h1 { font-size: 1.35rem }
.boat-name { font-weight: 600 }
.why { display: grid; gap: .25rem }
.reason a { white-space: nowrap }
