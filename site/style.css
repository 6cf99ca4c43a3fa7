@import "stet/look";

@palette { color: #3b56c4; gray: warm }

:root {
  --font-size: 15px;
  --font-heading: Charter, "Bitstream Charter", "Sitka Text", Cambria, Georgia, serif;
  --tint: color-mix(in oklab, var(--primary) 8%, var(--background));
}

h1, hgroup { overflow-wrap: anywhere }
.back { display: flex; align-items: center; gap: 0.35rem; width: fit-content; color: var(--muted-foreground); text-decoration: none }
.back:hover { color: var(--primary-text) }

.brand svg { color: var(--primary-text) }
.bare > .brand { display: flex; justify-content: center; align-items: center; gap: 0.5rem; color: inherit; font-weight: 600; text-decoration: none }
.own-name { max-width: 12rem; overflow: hidden; text-overflow: ellipsis }

.sign-in-dialog { width: 24rem; padding: 0; border: 0 }
.sign-in { width: 100%; max-width: 24rem; margin-inline: auto }
.signed-out { visibility: hidden }
.sign-in-again { width: 26rem; border: 0; background: none; box-shadow: none }
.sign-in-again[open] { display: grid; gap: 1rem }
.sign-in-again > .row { order: -1 }
.sign-in-again::backdrop { background: var(--background) }
fieldset[name=code] { display: contents }
