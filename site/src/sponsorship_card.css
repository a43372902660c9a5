.sponsorship { display: grid; gap: .6rem; padding: .5rem .5rem 1rem }
.sponsorship > div { margin: 0; padding-inline: .75rem .25rem }
p { margin: 0 }
.state, .badge { margin-bottom: .4rem }
h2 { flex: 1; font-size: 1.1rem }
h2 a { color: inherit; text-decoration: none }
