.history { max-width: 52rem; padding: 0; list-style: none }
.history > li { position: relative; display: grid; gap: 0.5rem; margin: 0; padding-block: 0 1.75rem; padding-inline-start: 1.75rem }
.history h3, .history p { margin: 0 }

/* A dot for each version, and a line down to the one before it. */
.history > li::before, .history > li:not(:last-child)::after { content: ""; position: absolute }
.history > li::before { top: 0.45rem; inset-inline-start: 0; width: 10px; height: 10px; border-radius: 50%; background: var(--primary) }
.history > li::after { top: 1.4rem; bottom: 0; inset-inline-start: 4px; width: 2px; background: var(--border) }
