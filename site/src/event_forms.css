.kinds { display: grid; grid-template-columns: 1fr 1fr; gap: .4rem; padding: 0; border: 0 }
.kinds label { --mark-size: 1.7rem; position: relative; display: flex; align-items: center; gap: .45rem; margin: 0; padding: .4rem; border: 1px solid var(--border); border-radius: var(--radius); font-size: .9rem; cursor: pointer }
.kinds label:first-of-type { grid-column: span 2 }
.kinds label:hover { background: var(--muted) }
.kinds label:has(:checked) { border-color: var(--primary-text); background: var(--selected); box-shadow: 0 0 0 1px var(--primary-text) }
.kinds label:has(:focus-visible) { outline: 2px solid var(--ring); outline-offset: 2px }
.newer-fix { display: grid; justify-items: start; gap: .5rem; overflow-wrap: anywhere }
/* The log may show someone their own fix just before its reply comes. */
form[aria-busy] .newer-fix { display: none }
