@import "stet/look";

@palette { color: #14627d }

:root {
  --radius: 10px;
  --font-size: 15px;
  --font-heading: "Iowan Old Style", Charter, "Bitstream Charter", Georgia, serif;
  --deep-sea: #10283a;
  --paper: light-dark(#f8f6f1, #12171b);
}

body { background: var(--paper) }
h1 { font-size: 1.9rem }
h2 { font-size: 1.2rem }
main { overflow-wrap: anywhere }

/* The frame */
.shell > header { background: var(--deep-sea) }
.shell > header nav a:is(:hover, [aria-current]) { background: #ffffff1a }
.tally { margin-inline-start: auto; padding: 0 .5em; border-radius: 1em; background: #d6402f; color: #fff; font-size: .8rem; font-weight: 650 }
.brand { font-family: var(--font-heading); font-size: 1.05rem; line-height: 1.15; white-space: normal }
.brand img { width: 2.4rem; height: 2.4rem }
.me { flex-wrap: nowrap; justify-content: space-between }
.me a { display: flex; align-items: center; gap: .6rem; color: inherit; text-decoration: none }
.below, .me small, .roles small { display: block; color: var(--muted-foreground) }

/* Laying out a screen */
.flow > section { border-top: 0; padding-top: 0 }
.with-aside { display: grid; grid-template-columns: minmax(0, 1fr) 22rem; gap: 1.5rem; align-items: start }
.side-by-side { display: grid; grid-template-columns: 1fr 1fr; gap: .75rem; align-items: start }
.with-aside form, .alert { max-width: none }
.picker { display: grid; gap: .35rem }
.picker input { width: 100% }
.team li { align-items: center; gap: .6rem }
.ticked-row { display: flex; align-items: center; gap: .8rem }
.ticked-row input { flex: none; width: 1.3rem; height: 1.3rem }
.short-form { max-width: 26rem }
.modal { width: 30rem }
.modal form { margin: 0 }
.modal > h2 { margin-bottom: 1rem }
.filters > * { flex: 1 1 9rem; width: auto; max-width: 16rem }
.stats dd { font-family: var(--font-heading) }

/* A nest's code looks like the marker that's staked beside it. */
.code { padding: .1em .4em; border-radius: 5px; background: #fbd999; color: #3d2a05; font: 650 .85em var(--font-sans); white-space: nowrap }

.contact p { display: flex; gap: .6rem }
.contact svg { flex: none; width: 1.05rem; height: 1.4rem; color: var(--muted-foreground) }
.timing { margin: 0; font-size: .9rem }
.timing:not(.danger) { color: var(--muted-foreground) }
.portrait { flex: none; width: min(13rem, 24vw) }
.nest-heading { align-items: center; gap: 1.25rem }
.nest-heading hgroup { flex: 1 }
.nest-heading button { flex: none }

/* A log, a story or a history, with a line that joins its marks */
.timeline { --mark-size: 2.2rem; display: grid; margin: 0; padding: 0; list-style: none }
.timeline > li { position: relative; display: flex; align-items: start; gap: .8rem; padding-block: .6rem }
.timeline > li:not(:last-child)::before { content: ""; position: absolute; inset: 3rem auto -.4rem calc(var(--mark-size) / 2 - 1px); border-left: 2px solid var(--border) }
.mark { flex: none; display: grid; place-items: center; width: var(--mark-size, 2.2rem); aspect-ratio: 1; border-radius: 50%; background: var(--selected); color: var(--primary-text) }
.mark svg { width: 55%; height: auto }
.mark.loss { background: var(--destructive-soft); color: var(--destructive) }
.mark.correction { background: var(--warning-soft); color: var(--warning) }
.withdrawn .mark { background: var(--secondary); color: var(--muted-foreground) }
.words { flex: 1; display: grid; gap: .15rem; min-width: 0; padding-top: .35rem; font-weight: 400 }
.words :is(small, time, del) { color: var(--muted-foreground) }
.headline > :is(strong, del) { margin-inline-end: .3rem }
.words time { font-size: .9em; white-space: nowrap }
.note { white-space: pre-line }
.draft { margin-block: .75rem; padding: 1.25rem 1.5rem; border-radius: var(--radius); background: var(--paper); font: 1rem/1.5 var(--font-heading); white-space: pre-line }

/* Signing in */
.welcome { display: grid; grid-template-columns: 1fr 1fr; min-height: 100dvh }
.welcome > header { display: grid; place-content: center; justify-items: center; gap: 1rem; padding: 2rem; background: var(--deep-sea); text-align: center }
.welcome > header img { width: min(13rem, 30vw) }
.welcome > header p { max-width: 24rem; color: var(--muted-foreground) }
.welcome > main { place-self: center; width: min(100%, 27rem); padding: 1.5rem }
.signed-out { visibility: hidden }
.sign-in-again { width: 26rem; border: 0; background: none; box-shadow: none }
.sign-in-again[open] { display: grid; gap: 1rem }
.sign-in-again > .row { order: -1 }
.sign-in-again::backdrop { background: var(--background) }

@media (width < 68rem) {
  .with-aside { grid-template-columns: minmax(0, 1fr) }
  .first-when-narrow { order: -1 }
}

@media (width < 48rem) {
  h1 { font-size: 1.5rem }
  .shell > header nav { background: var(--deep-sea) }
  .shell > header nav a { position: relative }
  .tally { position: absolute; top: .2rem; left: calc(50% + .4rem); font-size: .7rem }
  .stats { grid-template-columns: repeat(4, 1fr); gap: .75rem }
  .stats > div { display: grid; align-content: space-between }
  .stats dt { font-size: .8rem }
  .nest-heading { gap: .75rem }
  .welcome { grid-template: auto 1fr / 1fr }
  .welcome > main { align-self: start }
}
