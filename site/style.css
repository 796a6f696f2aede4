@import "stet/look";

/* Purple, so that the app wears neither party's color. */
@palette { color: #5b3f8c; gray: warm }

:root { --font-heading: "Iowan Old Style", "Palatino Linotype", Charter, Georgia, serif }

.account-link { display: flex; align-items: center; gap: .5rem; color: inherit; text-decoration: none }
.back-link { display: inline-flex; align-items: center; gap: .25rem; font-size: .9rem; text-decoration: none }

.with-sidebar { display: grid; gap: 2rem; align-items: start; grid-template-columns: minmax(0, 1fr) 22rem }
@media (max-width: 56rem) { .with-sidebar { grid-template-columns: minmax(0, 1fr) } }

/* Counts */
.facts { display: flex; flex-wrap: wrap; gap: .25rem 1.25rem; color: var(--muted-foreground) }
.facts > span { display: inline-flex; align-items: center; gap: .4rem }
.day-leaf { display: grid; flex: none; width: 3.4rem; overflow: hidden; border: 1px solid var(--border); border-radius: var(--radius); background: var(--card); text-align: center }
.day-leaf > span { padding: .1rem; background: var(--primary); color: var(--primary-foreground); font-size: .72rem; font-weight: 600; letter-spacing: .08em; text-transform: uppercase }
.day-leaf > b { font: 600 1.5rem/1.5 var(--font-heading) }
.count-link { display: flex; flex-wrap: wrap; align-items: center; gap: 1rem; color: inherit; text-decoration: none }
.count-link:hover { border-color: var(--primary) }
.count-link > div:first-of-type { flex: 1 1 12rem }
.count-link strong { font: 600 1.2rem var(--font-heading) }
.past .day-leaf > span { background: var(--muted); color: var(--muted-foreground) }
.times { display: grid; grid-template-columns: repeat(auto-fit, minmax(8rem, 1fr)); gap: .4rem .75rem }
.times > small { grid-column: 1 / -1 }

/* Signing in */
.welcome { display: grid; gap: 3rem; align-items: center; grid-template-columns: repeat(auto-fit, minmax(18rem, 1fr)); max-width: 56rem; min-height: 90dvh; margin-inline: auto; padding: 1.5rem }
.welcome h1 { font-size: 2.6rem; line-height: 1.1 }
.welcome .emblem { width: 3.5rem; height: 3.5rem; color: var(--primary-text) }
.welcome .pitch { font-size: 1.15rem }
.sign-in { width: 100%; max-width: 24rem; margin-inline: auto }
.signed-out { visibility: hidden }
.sign-in-again { width: 26rem; border: 0; background: none; box-shadow: none }
.sign-in-again[open] { display: grid; gap: 1rem }
.sign-in-again > .row { order: -1 }
.sign-in-again::backdrop { background: var(--background) }
