.board { display: grid; grid-template-columns: repeat(auto-fit, minmax(min(17rem, 100%), 1fr)); gap: 1.25rem; align-items: start }
section { --gap: .6rem; padding-top: .75rem; border-top: 3px solid var(--lane) }
#held { --lane: var(--destructive) }
#ready { --lane: var(--warning-mark) }
#asked { --lane: var(--primary-text) }
article { display: grid; gap: .2rem; padding: .9rem 1rem }
article > div { margin-top: .5rem }
h3 { margin: 0; font-size: 1.05rem }
h3 a { color: inherit; text-decoration: none }
h3 a:hover { text-decoration: underline }
