@import "stet/look";

/* A lagoon blue on sandy grays. The build works out the page's other colors from these. */
@palette { color: #0b7285; gray: warm }

:root {
  --radius: 0.625rem;
  --font-heading: "Iowan Old Style", "Palatino Linotype", Palatino, Georgia, serif;
}

/* Signing in */
.doorway {
  display: grid;
  grid-template-columns: minmax(0, 24rem);
  place-content: center;
  gap: 1.5rem;
  min-height: 100dvh;
  padding: 1rem;
  background: linear-gradient(var(--selected), var(--background) 70%);
}
.doorway > hgroup { display: grid; justify-items: center; gap: 0.25rem; text-align: center }
.doorway > hgroup svg { width: 3rem; height: 3rem; color: var(--primary-text) }
.doorway h1 { font-size: 1.25rem }
.wordmark { font: 600 2rem var(--font-heading); color: var(--foreground) }
.sign-in { width: 100%; max-width: 24rem; margin-inline: auto }
.signed-out { visibility: hidden }
.sign-in-again { width: 26rem; border: 0; background: none; box-shadow: none }
.sign-in-again[open] { display: grid; gap: 1rem }
.sign-in-again > .row { order: -1 }
.sign-in-again::backdrop { background: var(--background) }
fieldset[name=code] { display: contents }

/* The frame */
.me { flex-wrap: nowrap }
.me > a { display: flex; align-items: center; gap: 0.5rem; min-width: 0; color: inherit; text-decoration: none }
.me small { display: block; color: var(--muted-foreground); text-transform: capitalize }

/* Parts that several screens use */
.with-aside { display: grid; grid-template-columns: minmax(0, 1fr); gap: 2rem; align-items: start }
@media (min-width: 68rem) { .with-aside { grid-template-columns: minmax(0, 1fr) 19rem } }
.short-form { max-width: 26rem }
.picture {
  display: inline-grid;
  flex: none;
  place-items: center;
  width: 2.5rem;
  height: 2.5rem;
  border-radius: var(--radius);
}
.picture svg { width: 1.25rem; height: 1.25rem }
.place-picture { background: var(--selected); color: var(--primary-text) }

/* Places */
.retired > .picture, .retired strong { opacity: 0.55 }
