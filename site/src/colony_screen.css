.nests { display: grid; grid-template-columns: repeat(auto-fill, minmax(min(13.5rem, 40vw), 1fr)); gap: .9rem; padding: 0; list-style: none }
.nests a { display: grid; align-content: start; gap: .2rem; height: 100%; padding: .5rem .5rem .8rem; color: inherit; text-decoration: none }
.nests a:hover { border-color: var(--primary-text) }
.nests :is(h3, p, small) { margin: 0 .35rem }
.nests h3 { margin-top: .5rem; font-size: 1.05rem }
