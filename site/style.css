@import "stet/look";

/* Pine green on warm gray. The build works out the other colors from these. */
@palette { color: #2f6b45; gray: warm }

.sign-in { width: 100%; max-width: 24rem; margin-inline: auto }
.signed-out { visibility: hidden }
.sign-in-again { width: 26rem; border: 0; background: none; box-shadow: none }
.sign-in-again[open] { display: grid; gap: 1rem }
.sign-in-again > .row { order: -1 }
.sign-in-again::backdrop { background: var(--background) }
fieldset[name=code] { display: contents }

:root { --font-heading: "Iowan Old Style", Charter, Georgia, serif; --radius: 0.7rem }

main:has(> .reading-width) { max-width: 50rem }
.reading-width { max-width: none }

/* An icon on a tinted square, which begins a row or a card. */
.tile {
  display: grid;
  flex: none;
  place-items: center;
  width: 2.75rem;
  height: 2.75rem;
  border-radius: var(--radius);
  background: color-mix(in oklab, var(--primary) 13%, var(--card));
  color: var(--primary-text);
}
.tile svg { width: 55%; height: 55% }

h2:has(> svg) { display: flex; align-items: center; gap: 0.5rem }
form .columns { --column-width: 12rem; --gap: 1rem }

/* Whatever is withheld from families is on a manila card, like a sealed envelope. */
.withheld {
  border: 1px dashed light-dark(#c9a95e, #6f5c2e);
  background: light-dark(#fdf6e3, #292417);
}

/* Each kind is a tile, with its radio button stretched invisibly over it. */
.kinds { display: grid; grid-template-columns: repeat(auto-fill, minmax(5.6rem, 1fr)); gap: 0.4rem }
.kinds label {
  position: relative;
  display: flex;
  flex-direction: column;
  align-items: center;
  gap: 0.3rem;
  padding: 0.7rem 0.3rem;
  border: 1px solid var(--border);
  border-radius: var(--radius);
  font-size: 0.8rem;
  line-height: 1.2;
  text-align: center;
}
.kinds svg { width: 1.4rem; height: 1.4rem }
.kinds input { position: absolute; inset: 0; width: 100%; height: 100%; margin: 0; opacity: 0; cursor: pointer }
.kinds label:hover { border-color: var(--primary) }
.kinds label:has(:checked) { background: var(--primary); color: var(--primary-foreground) }
.kinds label:has(:focus-visible) { outline: 2px solid var(--ring); outline-offset: 2px }

/* A tile, with a heading and a line of small print beside it. */
.lead { display: flex; align-items: center; gap: 0.85rem }
.lead > div { flex: 1; min-width: 0; overflow-wrap: anywhere }
.lead :is(h2, h3) { margin: 0; font-size: 1.05rem }

.with-aside { display: grid; grid-template-columns: minmax(0, 1fr); gap: 1.75rem; align-items: start }
@media (width >= 56rem) {
  .with-aside { grid-template-columns: minmax(0, 1fr) 20rem }
}

.stay { display: flex; align-items: end; gap: 0.4rem }
.stay + .stay { padding-top: 1rem; border-top: 1px solid var(--border) }
.stay .columns { flex: 1; --column-width: 8rem }

/* Stops along a dotted line, as on a trail map. */
.trail { margin: 0; padding: 0; list-style: none }
.trail li { position: relative; display: grid; margin: 0; padding: 0 0 1rem 1.5rem }
.trail li:last-child { padding-bottom: 0 }
.trail li::before {
  content: "";
  position: absolute;
  inset: 0.3rem auto auto 0;
  width: 12px;
  height: 12px;
  border-radius: 50%;
  background: var(--primary);
}
.trail li:not(:last-child)::after {
  content: "";
  position: absolute;
  inset: 1.3rem auto 0 5px;
  border-left: 2px dotted var(--muted-foreground);
}
.trail small, .trail .faded { color: var(--muted-foreground) }
.trail .faded::before { background: var(--border) }

/* Two things at the ends of a line. The second drops below if there's no room. */
.spread { display: flex; flex-wrap: wrap; align-items: start; gap: 0.6rem }
.spread > :first-child { flex: 1 1 14rem }

.cards { display: grid; grid-template-columns: repeat(auto-fill, minmax(min(19rem, 100%), 1fr)); gap: 1rem }
a.card { color: inherit; text-decoration: none }
a.card:hover { border-color: var(--primary) }
.steps { padding: 0; list-style: none }
.steps li { align-items: start; margin: 0 }

.facts { display: block; margin: 0 }
.facts dt { color: var(--muted-foreground); font-size: 0.85rem }
.facts dd { margin: 0; overflow-wrap: anywhere }
.facts dd + dt { margin-top: 0.6rem }

.own-claim > .alert { margin-block: 0 }
.parcel dd { white-space: pre-line }
.pickup p { margin-block: 0.2rem 0 }
.pickup .code { font-size: 1.75rem; font-weight: 700; font-variant-numeric: tabular-nums; letter-spacing: 0.15em }

.ring { position: relative; display: grid; flex: none; place-items: center; width: 3.25rem; height: 3.25rem; font-size: 0.8rem; font-weight: 700 }
.ring svg { position: absolute; inset: 0; width: 100%; height: 100%; rotate: -90deg }
.ring circle { fill: none; stroke: currentColor; stroke-width: 3.2 }
.ring .track { stroke: var(--border) }

.comparisons { margin: 0; padding: 0; border-top: 1px solid var(--border); list-style: none }
.comparisons li {
  display: grid;
  grid-template-columns: 1fr 1fr 7.5rem;
  align-items: center;
  gap: 0.3rem 1rem;
  margin: 0;
  padding-block: 0.55rem;
  border-bottom: 1px solid var(--border);
  overflow-wrap: anywhere;
}
.comparisons small { display: block; color: var(--muted-foreground) }
@media (width < 36rem) {
  .comparisons li { grid-template-columns: 1fr 1fr; align-items: start }
}
.claimant .row:not(:has(*)) { display: none }

/* The desk's lists fade if they're still those of an earlier search, but not at each keystroke. */
.columns[aria-busy=true] { opacity: 0.4; transition: opacity 0.2s 0.4s }

.lead p { margin-block: 0 }
.card details { border: 0 }
.own-claim .spread > button { margin-top: 0.5rem }

.welcome { min-height: 100dvh; display: grid; grid-template-rows: 1fr auto }
.welcome > .columns { align-self: center; align-items: center; width: 100%; max-width: 60rem; margin-inline: auto; padding: 2rem 1rem }
.welcome hgroup h1 { font-size: clamp(2rem, 5vw, 2.75rem) }
.skyline { display: block; width: 100%; height: 10rem; fill: var(--primary) }
.skyline .far { opacity: 0.15 }
.skyline .near { opacity: 0.35 }
.skyline .tent { fill: #e39a3b }
