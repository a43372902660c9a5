.waiting { display: grid; gap: .5rem; padding: 0; list-style: none }
.waiting a { display: grid; grid-template-columns: auto 2fr auto 3fr auto; align-items: center; gap: .8rem; padding: .7rem 1rem; color: inherit; text-decoration: none }
.waiting a:hover { border-color: var(--primary-text) }
.who, .what { display: grid; gap: .1rem }
.who .badge { justify-self: start }
small { color: var(--muted-foreground) }
.group-loss h2 { color: var(--destructive) }
.group-loss a { border-color: color-mix(in srgb, var(--destructive) 35%, transparent) }

@media (width < 48rem) {
  .waiting a { grid-template-columns: auto 1fr; gap: .5rem .8rem }
}
