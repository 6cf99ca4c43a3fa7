.details { display: grid; gap: 0.25rem; padding-block: 0.25rem }
.details > .row { margin-top: 0.25rem }
.title { width: fit-content; color: inherit; font-weight: 600; overflow-wrap: anywhere; text-decoration: none }
a.title:hover { text-decoration: underline }
li { flex-wrap: wrap }
.details { flex: 1 1 16rem }
.actions { flex: 0 1 auto }
.actions:empty { display: none }
