.rating { margin-top: 2.5rem; background: var(--tint); outline: none }
.rating fieldset { display: grid; gap: 0.5rem }
.rating button:not(.primary) { border: 1px solid var(--input); background: var(--card) }
.rating .answers button { min-width: 7rem; min-height: 2.6rem }
.rating .answers button:is(:hover, [aria-expanded=true]) { border-color: var(--primary); color: var(--primary-text) }
