.bridge { display: grid; grid-template-columns: minmax(9rem, 14rem) 1fr auto; column-gap: 1.25rem; margin: 0; padding: 0; list-style: none }
li { display: grid; grid-column: 1 / -1; grid-template-columns: subgrid; align-items: center; min-height: 3.625rem; margin: 0 }
b { font-weight: 500 }
small { display: block; color: var(--muted-foreground) }
.amount { text-align: end; font-variant-numeric: tabular-nums; white-space: nowrap }
.total b, .total .amount { font-weight: 650 }

.track { position: relative; align-self: stretch }
.bar { position: absolute; top: calc(50% - 0.875rem); height: 1.75rem; min-width: 2px; border-radius: 2px; print-color-adjust: exact }
.level { background: var(--chart-1) }
.cut .level { background: linear-gradient(to right, transparent, var(--chart-1) 3rem) }
.gain { background: var(--success-mark) }
.loss { background: var(--destructive) }
.unknown { background: var(--hatching); border: 1px solid var(--warning-mark) }
.unused { display: none }

/* A thin line carries each bar's end down to the next bar. */
.joint { position: absolute; top: 50%; height: 100%; border-left: 1px solid var(--input) }
li:last-child .joint { display: none }

@media (max-width: 40rem) {
  .bridge { grid-template-columns: 1fr auto; row-gap: 0.5rem }
  .track { order: 1; grid-column: 1 / -1; height: 1.25rem }
  .bar { top: 0.25rem; height: 0.875rem }
  .joint, .track:has(.unused) { display: none }
}
