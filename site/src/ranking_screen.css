.flags { display: grid; grid-template-columns: repeat(auto-fill, minmax(min(100%, 20rem), 1fr)); gap: 0.75rem; padding: 0; list-style: none }
.flags li { margin: 0 }
.flags a {
  display: grid;
  grid-template-columns: auto 1fr;
  align-content: start;
  gap: 0.1rem 0.7rem;
  height: 100%;
  padding: 0.85rem 1rem;
  border: 1px solid var(--flag-border);
  border-radius: var(--radius);
  background: var(--flag-tint);
  color: inherit;
  overflow-wrap: anywhere;
  text-decoration: none;
}
.flags a:hover { border-color: var(--destructive) }
.flags :global(svg) { grid-row: span 2; margin-top: 0.2em; color: var(--destructive) }
.waiting a { font-weight: 600; overflow-wrap: anywhere }
