@import "stet/look";

/* The build works out the page's colors from this one. */
@palette { color: #1f6b4f; gray: warm }

:root {
  --star: light-dark(#cf8a06, #f2b93b);
  --radius: 0.7rem;
  --spacing: 4.4px;
  --font-size: 15px;
  --font-heading: "Iowan Old Style", Charter, "Bitstream Charter", Georgia, serif;
}

/* Each circle has one color, wherever it's shown. */
.circle-you { --circle: light-dark(#a8481c, #f0a077) }
.circle-trusted { --circle: light-dark(#1f6b4f, #74cfa6) }
.circle-trusted_by_friends { --circle: light-dark(#35629e, #92b8ee) }
.circle-outside { --circle: var(--muted-foreground) }

.circle-heading { display: flex; flex-wrap: wrap; align-items: center; gap: 0.25rem 0.6rem; font-size: 1.2rem }
.circle-heading .badge { font-family: var(--font-sans) }
.circle-heading::before {
  content: "";
  width: 0.8em;
  height: 0.8em;
  border: 0.22em solid var(--circle);
  border-radius: 50%;
}

.own-name { max-width: 10rem; overflow: hidden; text-overflow: ellipsis }
.list small { white-space: normal; overflow-wrap: anywhere }
.columns > form { align-content: start }
.short-form { max-width: 36rem }
h1 { font-size: 2rem; overflow-wrap: anywhere }

/* The look only colors a count in the navigation on a phone. */
.unanswered {
  border-radius: 1rem;
  background: var(--destructive-fill);
  color: var(--destructive-foreground);
  font-weight: 600;
}

/* On a tablet, or a phone on its side, the links need the names' room. */
@media (48rem <= width < 72rem) {
  .own-name { display: none }
  .crowded .brand span { font-size: 0 }
}

.circles { gap: 2rem }
main > .circles, main > .with-aside { padding-top: 1rem }

.cards {
  display: grid;
  grid-template-columns: repeat(auto-fill, minmax(min(21rem, 100%), 1fr));
  gap: 1rem;
  margin: 0;
  padding: 0;
  list-style: none;
}

/* The aside keeps its place on a phone, and goes to the side where there's room. */
.with-aside { display: grid; grid-template-columns: minmax(0, 1fr); gap: 2rem; align-items: start }
.aside-last > aside { order: 1 }

@media (min-width: 56rem) {
  .with-aside { grid-template-columns: minmax(0, 1fr) var(--aside-width, 23rem) }
  .with-aside > aside { order: 1 }
  .with-aside > aside:has(.map) { position: sticky; top: 5rem }
}

.masthead { display: flex; flex-wrap: wrap; align-items: center; gap: 1rem }
.masthead hgroup { flex: 1 1 14rem; min-width: 0; overflow-wrap: anywhere }
.masthead .portrait { width: 4rem; height: 4rem; font-size: 1.5rem }
.masthead .trade-tile { font-size: 1.5rem }

.review { display: grid; gap: 0.6rem; padding: 1rem 1.25rem; overflow-wrap: anywhere }
.review > * { margin: 0 }
.byline { display: flex; align-items: center; gap: 0.6rem }
.byline:has(> .badge) { flex-wrap: wrap }
.byline small { flex: none }
.verdict { display: flex; flex-wrap: wrap; align-items: center; gap: 0.25rem 0.6rem }
.comment { max-width: 65ch; white-space: pre-line }
.byline a:not(:hover) { text-decoration: none }

.trade-tile {
  display: grid;
  flex: none;
  place-items: center;
  width: 2.6em;
  height: 2.6em;
  border-radius: 0.7em;
  background: color-mix(in srgb, var(--primary) 12%, transparent);
  color: var(--primary-text);
}
.trade-tile svg { width: 1.3em; height: 1.3em }

.sign-in { width: 100%; max-width: 24rem; margin-inline: auto }
.signed-out { visibility: hidden }
.sign-in-again { width: 26rem; border: 0; background: none; box-shadow: none }
.sign-in-again[open] { display: grid; gap: 1rem }
.sign-in-again > .row { order: -1 }
.sign-in-again::backdrop { background: var(--background) }
fieldset[name=code] { display: contents }
