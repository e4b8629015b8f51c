p { max-width: 48rem; }
.pips { display: inline-flex; gap: 3px; }
i { width: 0.6rem; height: 0.6rem; border-radius: 50%; background: var(--accent); }
i.filled { background: var(--job); }
small { display: inline-block; width: 1.8rem; margin-left: 0.6rem; color: var(--muted-foreground); white-space: nowrap; }

@media (forced-colors: active) {
  i { forced-color-adjust: none; border: 1px solid CanvasText; background: Canvas; }
}
