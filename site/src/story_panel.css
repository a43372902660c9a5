.story label { flex: 1; display: flex; align-items: start; gap: 1rem; margin: -.2rem 0 -.3rem -.4rem; padding: .2rem .7rem .5rem .6rem; border-radius: var(--radius); cursor: pointer }
.story label:hover { background: var(--muted) }
.story label:has(:checked) { background: var(--selected) }
.story input { flex: none; width: 1.3rem; height: 1.3rem; margin-top: .45rem }
.story .badge { justify-self: start }
footer { align-items: center }
header, form { margin: 0 }
footer p { margin: 0; flex: 1 1 12rem; font-size: .9rem }
