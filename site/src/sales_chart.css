.sales-chart { display: flex; gap: clamp(2px, 1vw, 0.75rem); margin: 0; padding: 1.5rem 0 0; list-style: none }
li { display: grid; flex: 0 1 5rem; grid-template: 10rem auto / minmax(0, 1fr); align-items: end; gap: 0.375rem; min-width: 0; margin: 0; text-align: center }
small, .value { font-size: 0.75rem; color: var(--muted-foreground) }

.column { position: relative; min-height: 2px; border-radius: 3px 3px 0 0; background: var(--chart-1); print-color-adjust: exact }
.column .value { position: absolute; inset: auto 0 100% }
.gap { display: grid; place-content: center; height: 100%; border: 1px dashed var(--warning-mark); border-radius: 3px }
.gap .value { color: var(--warning) }

@media (max-width: 52rem) {
  small { font-size: 0.6875rem }
  .year, .column .value { display: none }
  .gap .value { writing-mode: vertical-rl }
}
