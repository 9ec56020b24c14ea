.open-ballot { display: grid; gap: 1.5rem 2rem; align-items: center }
.open-ballot h2 { font-size: 1.4rem }

@media (width >= 60rem) {
  .open-ballot { grid-template-columns: 19rem 1fr }
}

.first-boat { display: flex; flex-wrap: wrap; align-items: center; justify-content: space-between }

.class-limits + .class-limits { margin-top: 1.5rem }
.class-limits .row { align-items: baseline; row-gap: 0 }
.in-force dd { color: var(--foreground); font-family: var(--font-heading); font-size: 1.6rem; font-weight: 600 }
.in-force dd.muted { color: var(--muted-foreground); font-weight: 400 }
.in-force dd a { font-family: var(--font-sans); font-size: .85rem; font-weight: 400; letter-spacing: 0; white-space: nowrap }
