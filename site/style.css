@import "stet/look";

@palette { color: #3b56c4; gray: warm }

:root {
  --font-size: 15px;
  --font-heading: Charter, "Bitstream Charter", "Sitka Text", Cambria, Georgia, serif;
  --tint: color-mix(in oklab, var(--primary) 8%, var(--card));
  --flag-border: color-mix(in oklab, var(--destructive) 30%, var(--card));
  --flag-tint: color-mix(in oklab, var(--destructive) 6%, var(--card));
}

h1, hgroup { overflow-wrap: anywhere }
.back { display: flex; align-items: center; gap: 0.35rem; width: fit-content; color: var(--muted-foreground); text-decoration: none }
.back:hover { color: var(--primary-text) }

.comment { display: block; overflow-wrap: anywhere; white-space: pre-line }

/* A radio button or a checkbox whose whole box can be pressed. */
.choice { display: flex; align-items: center; gap: 0.75rem; width: auto; padding: 0.6rem 0.85rem; border: 1px solid var(--border); border-radius: var(--radius); background: var(--card); cursor: pointer }
.choice:has(:checked) { border-color: var(--primary); box-shadow: 0 0 0 1px var(--primary) }
.choice > span { display: grid; flex: 1 }
.choice b { font-weight: 600 }
.choice > svg { color: var(--muted-foreground) }

td > .badge { margin-inline: 0 }
.own-name { max-width: 12rem; overflow: hidden; text-overflow: ellipsis }

.sign-in-dialog { width: 24rem; padding: 0; border: 0 }
.sign-in { width: 100%; max-width: 24rem; margin-inline: auto }
.sign-in button { width: 100% }
.signed-out { visibility: hidden }
.sign-in-again { width: 26rem; border: 0; background: none; box-shadow: none }
.sign-in-again[open] { display: grid; gap: 1rem }
.sign-in-again > .row { order: -1 }
.sign-in-again::backdrop { background: var(--background) }
fieldset[name=code] { display: contents }
