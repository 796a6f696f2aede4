@import "stet/look";

/* Purple, so that the app wears neither party's color. */
@palette { color: #5b3f8c; gray: warm }

:root { --font-heading: "Iowan Old Style", "Palatino Linotype", Charter, Georgia, serif }

.account-link { display: flex; align-items: center; gap: .5rem; color: inherit; text-decoration: none }
.back-link { display: inline-flex; align-items: center; gap: .25rem; font-size: .9rem; text-decoration: none }

.with-sidebar { display: grid; gap: 2rem; align-items: start; grid-template-columns: minmax(0, 1fr) 22rem }
@media (max-width: 56rem) { .with-sidebar { grid-template-columns: minmax(0, 1fr) } }

/* Signing in */
.welcome { display: grid; gap: 3rem; align-items: center; grid-template-columns: repeat(auto-fit, minmax(18rem, 1fr)); max-width: 56rem; min-height: 90dvh; margin-inline: auto; padding: 1.5rem }
.welcome h1 { font-size: 2.6rem; line-height: 1.1 }
.welcome .emblem { width: 3.5rem; height: 3.5rem; color: var(--primary-text) }
.welcome .pitch { font-size: 1.15rem }
.sign-in { width: 100%; max-width: 24rem; margin-inline: auto }
.signed-out { visibility: hidden }
.sign-in-again { width: 26rem; border: 0; background: none; box-shadow: none }
.sign-in-again[open] { display: grid; gap: 1rem }
.sign-in-again > .row { order: -1 }
.sign-in-again::backdrop { background: var(--background) }
