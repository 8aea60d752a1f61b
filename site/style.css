@import "stet/look";

/* Ledger blue. Green and red are kept for gains and losses, and amber for what's missing. */
@palette { color: #27508f; gray: cool }

/* Hatching marks what's missing. */
:root { --hatching: repeating-linear-gradient(135deg, var(--warning-mark) 0 1.5px, var(--warning-soft) 1.5px 6px) }

.with-aside { display: grid; grid-template-columns: minmax(0, 1fr); align-items: start; gap: 1.5rem 2.5rem; margin-top: 1.5rem }
.with-aside > section { margin-top: 1rem; padding-top: 0.75rem; border-top: 2px solid var(--foreground) }
.with-aside header button { margin-block: -0.25rem } /* so that the two headings line up */

@media (min-width: 64rem) {
  .with-aside { grid-template-columns: minmax(0, 1fr) 22rem }
}

/* A total in the tens of millions still has to fit half of a phone. */
.stats dt + dd { font-size: clamp(1.25rem, 2.4vw, 1.875rem) }

.months { display: block; white-space: normal }
.months-alike + .months-alike { margin-top: 0.5rem }

label[for] { margin-bottom: 0.375rem }
form footer, .to-hand-in li { align-items: center }
h1 .badge { letter-spacing: normal }
p.alert { max-width: none }
.card blockquote { border-inline-start: 3px solid var(--border) }
.short-form { max-width: 30rem }
.field-pair { display: grid; grid-template-columns: repeat(auto-fit, minmax(10rem, 1fr)); gap: 1rem }

.cards { display: grid; grid-template-columns: repeat(auto-fill, minmax(min(100%, 26rem), 1fr)); gap: 1rem }
.cards > .card { display: flex; flex-direction: column }
.cards > .card > :last-child { margin-top: auto }
.cards .badge { margin-block: -0.25rem } /* so that one doesn't move the buttons by appearing */

.figures { display: flex; flex-wrap: wrap; gap: 0.75rem 2.5rem; margin: 0 }
.figures dt { color: var(--muted-foreground) }
.figures dd { margin: 0; font-size: 1.375rem; font-weight: 600; font-variant-numeric: tabular-nums }
.benchmarks { margin: 0; padding: 0; list-style: none }
.history, .alert, blockquote { overflow-wrap: anywhere }

.ranking { margin: 0; padding: 0; list-style: none; counter-reset: place }
.ranking > li { display: flex; flex-wrap: wrap; align-items: start; gap: 0.5rem 0.75rem; margin: 0; padding-block: 0.75rem }
.ranking > li + li { border-top: 1px solid var(--border) }
.ranking > li::before { counter-increment: place; content: counter(place); min-width: 1rem; color: var(--muted-foreground) }
.ranking h3, .ranking p { margin: 0; font-size: inherit; line-height: inherit }
.who { flex: 1 1 9rem; min-width: 0; overflow-wrap: anywhere }
.gaps { display: flex; flex-wrap: wrap; gap: 0.25rem; margin-top: 0.25rem }
.gaps.runs .badge { max-width: 100%; height: auto; white-space: normal }
a.badge, .badge-link { text-decoration: none }
.last-sales { display: grid; flex: 0 0 max(9rem, 28%); justify-items: end; gap: 0.125rem; font-variant-numeric: tabular-nums }
.last-sales small { color: var(--muted-foreground); text-align: end }
.reminder { display: grid; flex: 0 0 11rem; justify-items: end; gap: 0.25rem; margin-inline-start: auto }
.weight { height: 0.5rem; border: 1px solid var(--warning-mark); border-radius: 2px; background: var(--hatching) }

.doorway { padding: 12vh 1rem 2rem }
.sign-in h1 svg { color: var(--primary-text) }
.sign-in { width: 100%; max-width: 24rem; margin-inline: auto }
.signed-out { visibility: hidden }
.sign-in-again { width: 26rem; border: 0; background: none; box-shadow: none }
.sign-in-again[open] { display: grid; gap: 1rem }
.sign-in-again > .row { order: -1 }
.sign-in-again::backdrop { background: var(--background) }
