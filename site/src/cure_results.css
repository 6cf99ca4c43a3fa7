.cures { display: grid; grid-template-columns: repeat(auto-fill, minmax(min(100%, 19rem), 1fr)); gap: 0.75rem; padding: 0; list-style: none }
.cures li { margin: 0; padding: 1rem }
.cures .row { margin-bottom: 0.5rem }
.cures p { margin: 0; color: var(--muted-foreground) }
.failed { border-color: var(--flag-border); background: var(--flag-tint) }
