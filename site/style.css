@import "stet/look";

/* A lagoon blue on sandy grays. The build works out the page's other colors from these. */
@palette { color: #0b7285; gray: warm }

:root {
  --radius: 0.625rem;
  --font-heading: "Iowan Old Style", "Palatino Linotype", Palatino, Georgia, serif;
}

/* Signing in */
.doorway {
  display: grid;
  grid-template-columns: minmax(0, 24rem);
  place-content: center;
  gap: 1.5rem;
  min-height: 100dvh;
  padding: 1rem;
  background: linear-gradient(var(--selected), var(--background) 70%);
}
.doorway > hgroup { display: grid; justify-items: center; gap: 0.25rem; text-align: center }
.doorway > hgroup svg { width: 3rem; height: 3rem; color: var(--primary-text) }
.doorway h1 { font-size: 1.25rem }
.wordmark { font: 600 2rem var(--font-heading); color: var(--foreground) }
.sign-in { width: 100%; max-width: 24rem; margin-inline: auto }
.signed-out { visibility: hidden }
.sign-in-again { width: 26rem; border: 0; background: none; box-shadow: none }
.sign-in-again[open] { display: grid; gap: 1rem }
.sign-in-again > .row { order: -1 }
.sign-in-again::backdrop { background: var(--background) }

/* The frame */
.shell nav .waiting {
  background: var(--destructive-fill);
  color: var(--destructive-foreground);
  border-radius: 1rem;
  font-weight: 600;
}
.me { flex-wrap: nowrap }
.me > a {
  display: flex;
  align-items: center;
  gap: 0.5rem;
  min-width: 0;
  color: inherit;
  text-decoration: none;
}
.me small { display: block; color: var(--muted-foreground); text-transform: capitalize }

/* Parts that several screens use */
.with-aside {
  display: grid;
  grid-template-columns: minmax(0, 1fr);
  gap: 2rem;
  align-items: start;
  margin-top: 1.5rem;
}
@media (min-width: 68rem) { .with-aside { grid-template-columns: minmax(0, 1fr) 19rem } }
.refusal { max-width: 32rem; margin: 15vh auto 0 }
.refusal h1 { font-size: 1.375rem }
.short-form { max-width: 26rem }
.picture {
  display: inline-grid;
  flex: none;
  place-items: center;
  width: 2.5rem;
  height: 2.5rem;
  border-radius: var(--radius);
}
.picture svg { width: 1.25rem; height: 1.25rem }
.place-picture { background: var(--selected); color: var(--primary-text) }
.item-picture { border-radius: 50% }
.tint-1 { background: var(--tint-1); color: var(--ink-1) }
.tint-2 { background: var(--tint-2); color: var(--ink-2) }
.tint-3 { background: var(--tint-3); color: var(--ink-3) }
.tint-4 { background: var(--tint-4); color: var(--ink-4) }
.tint-5 { background: var(--tint-5); color: var(--ink-5) }
.tint-6 { background: var(--tint-6); color: var(--ink-6) }
.list > li { column-gap: 0.75rem }
.list > li > .badge { align-self: center }
.list > li small { white-space: normal }
.stack > :is(h2, hgroup) + :is(.list, p) { margin-top: -0.5rem }
.stack > :is(ul, div, p) + :is(h2, hgroup) { margin-top: 0.75rem }
p.alert { max-width: none }
main > header.titled { display: flex; flex-wrap: wrap; align-items: center; gap: 0.75rem 1rem }
.titled > .picture { width: 3.25rem; height: 3.25rem }
.titled > .picture svg { width: 1.625rem; height: 1.625rem }
.titled > hgroup { flex: 1 1 14rem; min-width: 0 }
h1 > .badge {
  margin-inline-start: 0.625rem;
  font-family: var(--font-sans);
  letter-spacing: 0;
  vertical-align: middle;
}
h1, h2, strong, dd, small, .description { overflow-wrap: anywhere }
h2 > small { margin-inline-start: 0.625rem; font: 400 0.8125rem var(--font-sans) }
h2 > small > svg { margin-inline-end: 0.25rem; vertical-align: -0.125em }
.description { max-width: 42rem; white-space: pre-line }
.chips { display: flex; flex-wrap: wrap; gap: 0.375rem; margin: 0; padding: 0; list-style: none }
.chips > li, .chips a {
  display: inline-flex;
  align-items: center;
  gap: 0.375rem;
  color: inherit;
  text-decoration: none;
}
.chips > li {
  padding: 0.25rem 0.625rem;
  border-radius: 1rem;
  background: var(--secondary);
  font-size: 0.8125rem;
  overflow-wrap: anywhere;
}
.chips > li:has(a:hover) { background: var(--accent) }
.chips > .urgent { background: var(--destructive-soft); color: var(--destructive) }
.item-cards { display: grid; gap: 0.625rem; margin: 0; padding: 0; list-style: none }
.item-cards > li {
  display: flex;
  flex-wrap: wrap;
  gap: 0.75rem 0.875rem;
  align-items: center;
  margin: 0;
  padding: 0.875rem 1rem;
}
.item-cards > li > .picture + div { display: grid; flex: 1 1 9rem; gap: 0.125rem; min-width: 0 }
.item-cards p, .history p { margin: 0 }
.item-cards > li > .row { margin-inline-start: auto }
.item-cards strong { font-size: 1.0625rem }
.item-cards a, .list a { color: inherit; text-decoration: none }
.item-cards a:hover, .list a:hover { text-decoration: underline }
.nothing {
  padding: 1rem;
  border: 1px dashed var(--border);
  border-radius: var(--radius);
  color: var(--muted-foreground);
}
aside h2 { font-size: 1rem }

/* The board */
.own-sweep {
  display: flex;
  flex-wrap: wrap;
  align-items: center;
  gap: 0.75rem;
  padding: 1rem;
  border-radius: var(--radius);
  background: var(--selected);
}
.own-sweep > div { display: grid; flex: 1 1 10rem }
.own-sweep > .picture { background: var(--card) }
.ranking { display: grid; gap: 0.75rem; margin: 0; padding: 0; list-style: none }
.ranking > li {
  display: grid;
  grid-template-columns: 4.5rem minmax(0, 1fr) auto;
  gap: 0.625rem 1rem;
  align-items: center;
  margin: 0;
}
.ranking h2 { display: flex; align-items: center; gap: 0.5rem }
.ranking h2 svg { color: var(--primary-text) }
.ranking hgroup p { margin: 0; font-size: 0.8125rem }
.ranking .last-hope { color: var(--warning) }
.ranking .chips { grid-column: 2 / -1 }
.searches {
  display: grid;
  grid-row: span 2;
  align-self: start;
  justify-items: center;
  padding-block: 0.625rem;
  border-radius: var(--radius);
  background: var(--selected);
  color: var(--primary-text);
  font-size: 0.75rem;
}
.searches strong { font-size: 1.875rem; line-height: 1.1 }
.ranking > :first-child .searches { background: var(--primary); color: var(--primary-foreground) }
@media (max-width: 40rem) {
  .ranking > li { grid-template-columns: 4rem minmax(0, 1fr) auto; column-gap: 0.75rem }
  .searches { grid-row: auto; padding-block: 0.375rem }
  .ranking .chips { grid-column: 1 / -1 }
}

/* A sweep */
.sweep { max-width: 46rem; --gap: 1rem }
.sweep > ul:empty { display: none }
.tips { display: flex; gap: 0.5rem; color: var(--muted-foreground); white-space: pre-line }
.tips > svg { flex: none; margin-top: 0.2em; color: var(--warning) }
.settled > li:not(.found) > .picture {
  background: var(--secondary);
  color: var(--muted-foreground);
}
.settled > .found a { font-weight: 600 }
.settled > .found small { color: var(--success) }

/* The desk */
.tallies { grid-template-columns: repeat(3, minmax(0, 1fr)); gap: 0.75rem }
.tallies > div {
  display: grid;
  align-content: space-between;
  padding: 0.875rem 1rem;
  border: 0;
  border-radius: var(--radius);
}
.tallies :is(dt, dd) { color: inherit }
.tallies > :nth-child(1) { background: var(--selected); color: var(--primary-text) }
.tallies > :nth-child(2) { background: var(--warning-soft); color: var(--warning) }
.tallies > :nth-child(3) { background: var(--success-soft); color: var(--success) }
.searcher-note { color: var(--warning) }

/* Reports */
.actions:empty { display: none }
.report { max-width: 46rem }
.field-pair { display: grid; gap: 1rem; align-items: start }
@media (min-width: 40rem) { .field-pair { grid-template-columns: 3fr 2fr } }
.last-seen { align-items: end }
.place-choices { display: flex; flex-wrap: wrap; gap: 0.5rem }
.place-choices > label {
  display: flex;
  align-items: center;
  gap: 0.5rem;
  padding: 0.5rem 0.75rem;
  border: 1px solid var(--border);
  border-radius: var(--radius);
  cursor: pointer;
}
.place-choices > label:has(:checked) { border-color: var(--primary); background: var(--selected) }
.history { margin: 0; padding: 0; list-style: none }
.history > li {
  position: relative;
  margin: 0 0 0 0.3125rem;
  padding: 0 0 1rem 1.25rem;
  border-inline-start: 2px solid var(--border);
}
.history > li:last-child { border-color: transparent }
.history > li::before {
  content: "";
  position: absolute;
  inset: 0.3em auto auto -0.4375rem;
  width: 0.75rem;
  height: 0.75rem;
  border: 2px solid var(--primary);
  border-radius: 50%;
  background: var(--background);
}
.owner dl { display: grid; grid-template-columns: 1fr; gap: 0.75rem }
.owner dl > div { display: block }
.owner dt { color: var(--muted-foreground); font-size: 0.8125rem }
.owner dd { margin: 0; white-space: pre-line }

/* The shelf */
.thing { max-width: 46rem; margin-top: 1.5rem }
.suggestions h2 { flex: 1 }
.suggestions h2 > small { display: inline-block }
.suggestions .chips { margin-top: 0.25rem }
a.tag { font-weight: 600 }
.matching [role=listbox] { max-height: 14rem; overflow-y: auto }

/* Tables */
.named, .tried { display: inline-flex; align-items: center; gap: 0.625rem }
.named > .picture { width: 2rem; height: 2rem }
.named > .picture svg { width: 1rem; height: 1rem }
.tried > progress { width: 4rem }

/* Places */
.retired > .picture, .retired strong { opacity: 0.55 }
