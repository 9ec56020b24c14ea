.choices { display: grid; grid-template-columns: repeat(3, 1fr); gap: .5rem }
.choices button { min-height: 2.75rem; font-weight: 600 }
.choices [aria-pressed=true] { box-shadow: inset 0 0 0 2px currentColor }
.choices .yes[aria-pressed=true] { background: var(--success-soft); color: var(--success) }
.choices .no[aria-pressed=true] { background: var(--destructive-soft); color: var(--destructive) }
h3 { color: var(--muted-foreground); font-family: var(--font-sans); font-size: .85rem; font-weight: 500 }

.roll { display: grid; grid-template-columns: auto 1fr; gap: .35rem 1rem; align-items: baseline; margin: 0; padding-top: 1rem; border-top: 1px solid var(--border) }
.roll dt { color: var(--muted-foreground); font-weight: 400 }
.roll dd { margin: 0; overflow-wrap: anywhere }
