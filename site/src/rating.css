.rating { background: var(--tint); outline: none }
.rating fieldset { display: grid; gap: 0.5rem }
[aria-expanded=true] { border-color: var(--primary); color: var(--primary-text) }
