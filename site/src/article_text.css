.article-text { display: grid; gap: 0.9em; font-size: 1.0625rem; line-height: 1.65; overflow-wrap: anywhere }
.article-text > * { margin: 0 }
.article-text h2 { margin-top: 0.5em; font-size: 1.25em }
ol, ul { padding-inline-start: 1.75em }
/* The numbers hang in the padding, which has room for two digits. A bold digit is wider than 1ch. */
ol { padding-inline-start: calc(1.75em + max(0, var(--digits) - 2) * 1.15ch) }
li { padding-inline-start: 0.25em }
li + li { margin-top: 0.4em }
li::marker { color: var(--primary-text); font-weight: 650 }
.as-typed { white-space: pre-wrap }
.note { max-width: none; padding: 0.7em 1em; border-inline-start: 3px solid var(--primary); border-radius: 4px; background: var(--tint) }
