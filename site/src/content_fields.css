.names { display: grid; grid-template-columns: 2fr 1fr; gap: 1rem }
.panel { padding-top: 1rem }
textarea, .preview { width: 100%; min-height: 20rem; max-height: none }
textarea { line-height: 1.6 }
.hints { display: flex; flex-wrap: wrap; gap: 0.4rem; margin-top: 0.5rem; font-size: 0.9em }

@media (max-width: 40rem) { .names { grid-template-columns: 1fr } }
