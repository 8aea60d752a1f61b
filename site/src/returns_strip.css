/* It's above the row's link, so that its tooltips show. */
.strip { position: relative; z-index: 1; display: inline-flex; align-items: center; gap: 2px; vertical-align: middle }
.legend { --gap: 0.5rem 1.25rem }
.legend .strip { gap: 0.375rem }

.mark { display: grid; place-content: center; width: 1.25rem; height: 1.25rem; border-radius: 3px; font-size: 0.75rem }
.mark.success { background: var(--success-soft) }
.mark.primary { background: var(--selected) }
.mark.danger { background: var(--destructive-soft) }
.mark.warning { background: var(--hatching); border: 1px solid var(--warning-mark) }
.mark.muted { border: 1px solid var(--border) }

@media (max-width: 40rem) {
  .mark { width: 0.9375rem; font-size: 0.625rem }
}
