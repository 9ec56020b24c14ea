.welcome { display: grid; gap: 1.5rem; width: 100%; max-width: 24rem; margin: 5vh auto 0; text-align: center }
.welcome :global(.sign-in) { text-align: start }

.regatta { --yacht: 2.4rem; display: grid; grid-template-columns: 2fr 1fr; border-bottom: 2px solid var(--input) }
.regatta div { display: flex; align-items: end; justify-content: space-evenly; padding: 1.5rem 0 .4rem }
.within { --hull: var(--primary-text); background: linear-gradient(transparent, var(--selected)) }
.outside { --hull: var(--destructive); border-inline-start: 2px solid var(--destructive); background: linear-gradient(transparent, var(--destructive-soft)) }
