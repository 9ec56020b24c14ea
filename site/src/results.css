.tally, .support { display: grid; gap: .4rem }
.tally p { display: flex; justify-content: space-between; font-weight: 600 }

.vote-bar { display: flex; height: .6rem; overflow: hidden; border-radius: .3rem; background: var(--accent) }
.vote-bar span { transition: flex-grow .3s }
.vote-bar .yes { background: var(--success-mark) }
.vote-bar .no { background: var(--destructive-fill) }

.pips { display: flex; flex-wrap: wrap; gap: .35rem }
.pips span { width: 1.1rem; height: 1.1rem; border: 2px solid var(--input); border-radius: 50% }
.pips .filled { border-color: var(--success-mark); background: var(--success-mark) }
