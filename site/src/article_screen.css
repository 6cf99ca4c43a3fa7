article { display: grid; gap: 1.5rem }
h1 { font-size: clamp(1.7rem, 5vw, 2.25rem); line-height: 1.2 }
.topic { color: var(--primary-text); font-weight: 600 }
