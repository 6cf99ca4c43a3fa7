form { max-width: none }
.rewrite fieldset { display: grid; gap: 0.5rem; align-content: start }
.cure { align-items: start }
.cure input { margin-top: 0.2rem }
.cure q, .all-comments q { margin-top: 0.35rem; color: var(--muted-foreground); font-size: 0.93em }
.cure:has(:checked) .count { text-decoration: line-through }
.all-comments { max-height: 20rem; overflow-y: auto }
.all-comments, .more { margin-inline-start: 2.6rem }
.more { justify-self: start }

@media (min-width: 56rem) {
  .rewrite { display: grid; grid-template: auto 1fr / minmax(0, 1fr) 23rem; align-items: start; column-gap: 2.5rem }
  .rewrite fieldset { grid-row: span 2 }
}
