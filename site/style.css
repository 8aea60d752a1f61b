@import "stet/look";

/* Ledger blue. Green and red are kept for gains and losses, and amber for what's missing. */
@palette { color: #27508f; gray: cool }

/* Every drawing hatches what's missing. */
:root { --hatching: repeating-linear-gradient(135deg, var(--warning-mark) 0 1.5px, var(--warning-soft) 1.5px 6px) }

.short-form { max-width: 30rem }
.field-pair { display: grid; grid-template-columns: repeat(auto-fit, minmax(10rem, 1fr)); gap: 1rem }

.cards { display: grid; grid-template-columns: repeat(auto-fill, minmax(min(100%, 26rem), 1fr)); gap: 1rem }
.cards > .card { display: flex; flex-direction: column }
.cards > .card > :last-child { margin-top: auto }

.figures { display: flex; flex-wrap: wrap; gap: 0.75rem 2.5rem; margin: 0 }
.figures dt { color: var(--muted-foreground) }
.figures dd { margin: 0; font-size: 1.375rem; font-weight: 600; font-variant-numeric: tabular-nums }
.benchmarks { margin: 0; padding: 0; list-style: none }
.history, .alert, blockquote { overflow-wrap: anywhere }

.sign-in { width: 100%; max-width: 24rem; margin-inline: auto }
.signed-out { visibility: hidden }
.sign-in-again { width: 26rem; border: 0; background: none; box-shadow: none }
.sign-in-again[open] { display: grid; gap: 1rem }
.sign-in-again > .row { order: -1 }
.sign-in-again::backdrop { background: var(--background) }
fieldset[name=code] { display: contents }
