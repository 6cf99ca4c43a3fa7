form { max-width: none }
.at-start { --gap: 0.5rem }
.messages { display: grid; gap: 0.75rem; padding: 0; list-style: none }
.messages li { margin: 0; margin-inline-end: 2rem; padding: 0.7rem 1rem; border: 1px solid var(--border); border-radius: var(--radius); background: var(--card) }
.messages li.from-reader { margin-inline: 2rem 0; background: var(--tint) }
.messages b { overflow-wrap: anywhere }
.messages p { margin: 0.25rem 0 0 }
