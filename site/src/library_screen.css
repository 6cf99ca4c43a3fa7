.hero {
  display: grid;
  justify-items: center;
  gap: 0.75rem;
  padding: clamp(2rem, 6vw, 4rem) 1.25rem;
  border-radius: calc(var(--radius) * 2);
  background: linear-gradient(135deg, #22337f, #3b56c4);
  color: white;
  text-align: center;
}
.hero h1 { margin: 0; color: inherit; font-size: clamp(1.9rem, 5vw, 2.75rem) }
.hero p { margin: 0 }
.hero input { width: min(100%, 32rem); min-height: 3rem; margin-top: 0.75rem; background-color: var(--card); color: var(--foreground) }

.shelves { display: grid; grid-template-columns: repeat(auto-fill, minmax(min(100%, 19rem), 1fr)); gap: 1rem }
.shelf { overflow-wrap: anywhere }
.shelf ul { margin: 0.5rem -0.5rem 0; padding: 0; list-style: none }
.shelf a { display: flex; gap: 0.6rem; padding: 0.5rem; border-radius: var(--radius); color: inherit; text-decoration: none }
.shelf a:hover { background: var(--tint) }
.shelf :global(svg) { flex: none; margin-top: 0.2em; color: var(--primary-text) }
