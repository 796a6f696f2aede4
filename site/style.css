@import "stet/look";

/* Purple, so that the app wears neither party's color. */
@palette { color: #5b3f8c; gray: warm }

/* The text is a size up from the usual, for older eyes. */
:root {
  --font-size: 1rem;
  --font-heading: "Iowan Old Style", "Palatino Linotype", Charter, Georgia, serif;
  --attention: light-dark(#b86e00, #f0b24a);
  --wood: light-dark(#ead9bd, #574631);
  --wood-edge: light-dark(#d6bf98, #40331f);
  --wood-text: light-dark(#4d3817, #f3e6cf);
}

main { overflow-wrap: break-word }
h1, h2, h3, .calls strong, .pairing, .offer-heading, .facts, .callout > div, .history p { overflow-wrap: anywhere }

.account-name { max-width: 12rem; overflow: hidden; text-overflow: ellipsis; white-space: nowrap }
.account-link { display: flex; align-items: center; gap: .5rem; color: inherit; text-decoration: none }
@media (max-width: 66rem) { .account-name { display: none } }
@media (40rem < width < 54rem) { .shell > header > nav svg { display: none } }
.account-forms { align-items: start; max-width: 52rem }
.back-link { display: inline-flex; align-items: center; gap: .25rem; font-size: .9rem; text-decoration: none }

.with-sidebar { display: grid; gap: 2rem; align-items: start; grid-template-columns: minmax(0, 1fr) 22rem }
@media (max-width: 56rem) { .with-sidebar { grid-template-columns: minmax(0, 1fr) } }

/* Counts */
.facts { display: flex; flex-wrap: wrap; gap: .25rem 1.25rem; color: var(--muted-foreground) }
.facts > span { display: inline-flex; align-items: center; gap: .4rem }
.day-leaf { display: grid; flex: none; width: 3.4rem; overflow: hidden; border: 1px solid var(--border); border-radius: var(--radius); background: var(--card); text-align: center }
.day-leaf > span { padding: .1rem; background: var(--primary); color: var(--primary-foreground); font-size: .72rem; font-weight: 600; letter-spacing: .08em; text-transform: uppercase }
.day-leaf > b { font: 600 1.5rem/1.5 var(--font-heading) }
.count-link { display: flex; flex-wrap: wrap; align-items: center; gap: 1rem; color: inherit; text-decoration: none }
.count-link:hover { border-color: var(--primary) }
.count-link > div:first-of-type { flex: 1 1 12rem }
.count-link strong { font: 600 1.2rem var(--font-heading) }
.past .day-leaf > span { background: var(--muted); color: var(--muted-foreground) }
.times { display: grid; grid-template-columns: 1fr 1fr; gap: .75rem }
.times > :first-child, .times > small { grid-column: 1 / -1 }

/* Affiliations. None is tinted red or blue, which would suggest a party that it may not be. */
.party-tag { display: inline-flex; align-items: center; gap: .35rem; color: var(--muted-foreground); font-size: .8rem; font-weight: 500 }
.party-tag::before { content: ""; flex: none; width: .65rem; height: .65rem; border-radius: 50%; background: var(--tint) }
.tint-0 { --tint: #0d9488 }
.tint-1 { --tint: #d97706 }
.tint-2 { --tint: #a855f7 }
.tint-3 { --tint: #65a30d }
.tint-4 { --tint: #db62a5 }
.tint-5 { --tint: #78716c }

/* The room, seen from above */
.room { display: grid; grid-template-columns: repeat(auto-fill, minmax(9.5rem, 1fr)); gap: 0 1.25rem; padding: 0; list-style: none }
.counting-table { display: grid; grid-row: span 3; grid-template-rows: subgrid; gap: 0; margin: 0 0 1.5rem }
.tabletop { grid-row: 2; padding: .7rem; border-radius: .5rem; background: var(--wood); box-shadow: inset 0 -3px var(--wood-edge); color: var(--wood-text); font: 600 1.05rem var(--font-heading); text-align: center }
.seat { display: grid; align-content: center; justify-items: center; gap: .1rem; min-height: 4rem; margin-inline: .5rem; padding: .5rem; border: 1px solid var(--border); border-radius: 1rem 1rem 0 0; background: var(--card); text-align: center; overflow-wrap: anywhere }
.seat + .seat { border-radius: 0 0 1rem 1rem }
.seat:enabled:hover { border-color: var(--primary) }
.seat:disabled { opacity: 1 }
.seat.vacant { border: 1px dashed var(--input); background: none; color: var(--muted-foreground) }
.seat.posted { border-color: var(--attention) }
.seat:not(.vacant) .seat-name { font-weight: 600; line-height: 1.25 }
.seat-dialog { width: 34rem }
.seat-dialog [role=listbox] { align-content: start; height: min(20rem, 45dvh); overflow: auto }
.candidate-note { margin-inline-start: auto; color: var(--muted-foreground); text-align: end }

/* The clerk's board */
.posted-heading { display: flex; flex-wrap: wrap; align-items: flex-start; gap: .75rem }
.posted-heading > div { flex: 1 1 20rem }
.undo p { margin: .15rem 0 0 }
.lineup { border-color: var(--primary); overflow-wrap: anywhere }
:is(.lineup, .posted-place, .any-place-offers) h3 { font: 600 1.3rem/1.4 var(--font-heading) }
.facts > .posted-seat { flex-wrap: wrap }
.reason { margin-top: .4rem; font-style: italic; white-space: pre-line; overflow-wrap: anywhere }
.offers { margin: 0 0 -1rem; padding: 0; list-style: none }
.offer { display: grid; grid-template-columns: 11rem minmax(0, 1fr) auto; align-items: start; gap: .75rem 1.25rem; margin: 0; padding-block: 1rem; border-top: 1px solid var(--border) }
.offer-heading { display: grid; justify-items: start; gap: .2rem }
.outcome { display: grid; gap: .6rem }
.pairing { display: grid; grid-template-columns: 5.5rem 1.3fr 1fr; align-items: center; gap: .25rem 1rem }
.pairing > .tabletop { grid-row: auto; padding: .55rem .25rem; font-size: .95rem }
.pairing > div { display: grid; line-height: 1.3 }
.other-moves { justify-self: start; font-size: .9rem }
.mover-choice { display: flex; flex-wrap: wrap; align-items: center; gap: .25rem 1rem; color: var(--muted-foreground); font-size: .9rem; font-weight: 400 }
.mover-choice > span { width: 5.5rem }
.mover-choice > select { flex: 0 1 22rem; width: auto; min-width: 0 }
.offer-buttons { display: flex; justify-content: flex-end; gap: .25rem; min-width: 11.5rem }
.calls { margin: 0; padding: 0; list-style: none }
.calls > li { display: flex; flex-wrap: wrap; align-items: center; gap: .25rem 1rem; padding-block: .5rem }
.calls > li + li { border-top: 1px solid var(--border) }
.calls > li > div { display: flex; flex: 1 1 14rem; flex-wrap: wrap; align-items: baseline; gap: 0 .6rem }
.history { display: grid; gap: .75rem; margin: 0; padding: 0; list-style: none }
.history > li { padding-inline-start: .9rem; border-inline-start: 3px solid var(--wood-edge) }
.history p { margin: 0 }
.phone-list { border-top: 1px solid var(--border); border-bottom: 0 }
.phone { color: var(--muted-foreground); font-variant-numeric: tabular-nums }
.phone-list .badge { justify-content: center; min-width: 8rem }
@media (max-width: 52rem) {
  .offer-buttons { justify-content: flex-start }
  .offer { grid-template-columns: minmax(0, 1fr) }
  .offer-heading { display: flex; flex-wrap: wrap; align-items: center; gap: .5rem }
  .pairing { grid-template-columns: 4.5rem 1fr }
  .pairing > .tabletop { grid-row: span 2 }
}

/* A volunteer's screen */
.agenda { --gap: 1.5rem; width: 100%; max-width: 44rem; margin-inline: auto }
.sitting { --gap: 1.1rem }
.sitting-heading { display: flex; align-items: flex-start; gap: 1rem }
.sitting-heading h2 { font: 600 1.4rem/1.3 var(--font-heading) }
.place-card { display: grid; grid-template-columns: auto 1fr; gap: 2rem; margin: 0; padding: 1rem 1.5rem 1.2rem; border-radius: .6rem; background: var(--wood); box-shadow: inset 0 -5px var(--wood-edge); color: var(--wood-text) }
.place-card > div { display: grid; grid-template-rows: auto 1fr; align-items: center }
.place-card dt { color: inherit; font-size: .9rem }
.place-card dd { margin: 0; font: 600 1.7rem/1.15 var(--font-heading); overflow-wrap: anywhere }
.place-card .table-number { font-size: 3.4rem; line-height: 1; text-align: center }
.callout { --tone: var(--primary-text); display: flex; flex-wrap: wrap; align-items: center; gap: .6rem .9rem; padding: .8rem 1rem; border-radius: var(--radius); background: color-mix(in oklab, var(--tone) 13%, var(--card)) }
.callout > svg { flex: none; width: 1.4rem; height: 1.4rem; color: var(--tone) }
.callout > div { flex: 1 1 14rem }
.callout > button:not(.primary) { background: var(--card) }
.callout.good { --tone: light-dark(#15803d, #4ade80) }
.callout.waiting { --tone: var(--attention) }
.openings { display: grid; gap: .6rem; margin: 0; padding: 0; list-style: none }
.standing { font-size: 1.1rem; font-weight: 600 }
.clerks-note { color: var(--muted-foreground); white-space: pre-line; overflow-wrap: anywhere }

/* The door list */
.door-list :is(th, td):last-child { width: 55%; padding-inline-start: 2rem }
.door-list td { height: 3rem }
@media print { .screen-only, .back-link, .shell > header { display: none } }

/* Signing in */
.welcome { display: grid; gap: 3rem; align-items: center; grid-template-columns: repeat(auto-fit, minmax(18rem, 1fr)); max-width: 56rem; min-height: 90dvh; margin-inline: auto; padding: 1.5rem }
.welcome h1 { font-size: 2.6rem; line-height: 1.1 }
.welcome .emblem { width: 3.5rem; height: 3.5rem; color: var(--primary-text) }
.welcome .pitch { font-size: 1.15rem }
.sign-in { width: 100%; max-width: 24rem; margin-inline: auto }
.signed-out { visibility: hidden }
.sign-in-again { width: 26rem; border: 0; background: none; box-shadow: none }
.sign-in-again[open] { display: grid; gap: 1rem }
.sign-in-again > .row { order: -1 }
.sign-in-again::backdrop { background: var(--background) }
