.choices { display: grid; grid-template-columns: repeat(3, 1fr); gap: .5rem }
.choices button { min-height: 2.75rem; font-weight: 600 }
.choices [aria-pressed=true] { box-shadow: inset 0 0 0 2px currentColor }
.choices .yes[aria-pressed=true] { background: var(--success-soft); color: var(--success) }
.choices .no[aria-pressed=true] { background: var(--destructive-soft); color: var(--destructive) }
h3 { color: var(--muted-foreground); font-size: .85rem; font-weight: 500 }
