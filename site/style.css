@import "stet/look";

/* Pine green on warm gray. The build works out the other colors from these. */
@palette { color: #2f6b45; gray: warm }

.sign-in { width: 100%; max-width: 24rem; margin-inline: auto }
.signed-out { visibility: hidden }
.sign-in-again { width: 26rem; border: 0; background: none; box-shadow: none }
.sign-in-again[open] { display: grid; gap: 1rem }
.sign-in-again > .row { order: -1 }
.sign-in-again::backdrop { background: var(--background) }
fieldset[name=code] { display: contents }

:root { --font-heading: "Iowan Old Style", Charter, Georgia, serif; --radius: 0.7rem }

.reading-width { max-width: 46rem }

/* An icon on a tinted square, which begins a row or a card. */
.tile {
  display: grid;
  flex: none;
  place-items: center;
  width: 2.75rem;
  height: 2.75rem;
  border-radius: var(--radius);
  background: color-mix(in oklab, var(--primary) 13%, var(--card));
  color: var(--primary-text);
}
.tile svg { width: 55%; height: 55% }
