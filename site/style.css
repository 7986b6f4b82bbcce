@import "stet/look";

/* The build works out the page's colors from this one. */
@palette { color: #4f46b8; gray: warm }

/* Questions and stale summaries are amber, which the palette only has as a color for text. */
:root { --amber: #f5a524 }

/* The frame */
.shell > main { max-width: 68rem }
.brand svg { color: #ffd9a0 }
.project-link { padding-inline-start: 2.125rem }
.project-link > span { overflow: hidden; text-overflow: ellipsis; white-space: nowrap }
.me { flex-wrap: nowrap; justify-content: space-between }
.me > a {
  display: flex;
  gap: .5rem;
  align-items: center;
  min-width: 0;
  color: inherit;
  text-decoration: none;
}
.with-aside { display: grid; gap: 2rem; align-items: start }
@media (min-width: 64rem) { .with-aside { grid-template-columns: minmax(0, 1fr) 17rem } }
.columns { align-items: start }
h1, h2, h3 { overflow-wrap: anywhere }
.crumb + h1 { margin-block: .25rem 0 }
:is(.dawn, .overview, .summary, .threads) :is(h1, h2, h3, header, p) { margin-block: 0 }

/* A link that makes its whole card or row clickable */
:has(> * > .cover) { position: relative }
.cover { color: inherit; text-decoration: none }
.cover::after { content: ""; position: absolute; inset: 0 }
.card:has(.cover):hover { border-color: var(--primary) }

/* No name may push away a Client badge or paint over one, even a name that can't be wrapped. */
.members .name, .questions .cover { min-width: 0; overflow: clip; overflow-wrap: anywhere }
:is(.members, .questions) .badge { isolation: isolate }

/* Projects */
.project-cards {
  display: grid;
  grid-template-columns: repeat(auto-fill, minmax(17rem, 1fr));
  gap: 1rem;
  padding: 0;
  list-style: none;
}
.faces { display: flex }
.faces > * { margin-inline-end: -.25rem; outline: 2px solid var(--card) }
.members ul { display: grid; gap: .5rem; margin: 0; padding: 0; list-style: none }
.members li { display: flex; gap: .5rem; align-items: baseline; min-width: 0 }
.members .name { flex: 1 }
.members .badge { flex: none }
.members li > button { align-self: start }
.who { flex-wrap: nowrap }
.offered { --gap: 0 }

/* Lists of threads */
.threads { display: grid; gap: .625rem; margin: 0; padding: 0; list-style: none }
.threads > li {
  display: flex;
  flex-wrap: wrap;
  gap: .5rem 1.5rem;
  align-items: center;
  justify-content: space-between;
  padding: .875rem 1.125rem;
}
.threads h3 { font-size: 1rem }

.threads > .message { display: grid; align-items: start; justify-content: normal; gap: .75rem }
.threads.quiet h3 { font-weight: 500 }

/* The inbox */
.dawn {
  display: grid;
  gap: .375rem;
  padding: 1.75rem 1.5rem;
  border-radius: calc(var(--radius) * 1.5);
  background: radial-gradient(circle at right 4rem bottom -2.25rem, #ffd9a0 0 3.75rem, #f59e5b99 3.8rem, transparent min(20rem, 40vw)), linear-gradient(105deg, #2c2775, #4f46b8 60%, #8a4f9e);
  color: #fff;
}
.dawn p { max-width: 40rem; font-size: 1.0625rem }
.waiting-on > .message { border-color: var(--border) }
.waiting-on .cover { overflow-wrap: anywhere }
.waiting-on .badge { place-self: start }
@media (min-width: 64rem) {
  .waiting-on .badge { grid-area: 1 / 2 / 3; margin-inline-start: 1rem }
}

/* A thread */
.crumb {
  display: inline-flex;
  align-items: center;
  color: var(--muted-foreground);
  font-size: .875rem;
  text-decoration: none;
}
[role=tablist] { max-width: 48rem }
.reading { display: grid; grid-template-columns: minmax(0, 1fr); gap: .75rem; max-width: 48rem }
.message {
  display: grid;
  grid-template-columns: auto minmax(0, 1fr);
  gap: .75rem;
  padding: .75rem 1rem .375rem;
  border: 1px solid transparent;
  border-radius: var(--radius);
  scroll-margin-top: 5rem;
}
.message:target { background: var(--accent) }
.message.asks-me {
  border-color: color-mix(in oklab, var(--amber) 70%, transparent);
  background: color-mix(in oklab, var(--amber) 9%, var(--card));
}
.message .content { display: grid; grid-template-columns: minmax(0, 1fr); gap: .25rem }
.message header { display: flex; flex-wrap: wrap; gap: .125rem .5rem; align-items: center }
.message header a { color: inherit }
.message footer { --gap: .125rem; margin-inline-start: -.5rem }
.message.asks-me footer { --gap: .375rem; margin-block: .25rem .375rem; margin-inline-start: 0 }
:is(.message, .summary) footer .ghost { color: var(--muted-foreground) }
.text {
  margin: 0;
  font-size: 1rem;
  line-height: 1.55;
  white-space: pre-wrap;
  overflow-wrap: anywhere;
}
.changes {
  padding: .375rem .75rem;
  border: 0;
  border-inline-start: 3px solid var(--amber);
  font-size: .875rem;
}
.changes summary { padding: 0; color: var(--warning); font-weight: 600 }
.unread-hint { margin: 0; font-size: .875rem; text-align: center }
.unread-dot { width: .5rem; height: .5rem; border-radius: 50%; background: var(--primary) }

/* A summary */
.summary {
  display: grid;
  grid-template-columns: minmax(0, 1fr);
  gap: .375rem;
  padding: .875rem 1rem .5rem;
  border: 1px solid color-mix(in oklab, var(--primary) 25%, transparent);
  border-radius: var(--radius);
  background: color-mix(in oklab, var(--primary) 6%, var(--card));
  scroll-margin-top: 5rem;
}
.summary > header { display: flex; flex-wrap: wrap; gap: .125rem .625rem; align-items: center }
.summary > header strong {
  display: inline-flex;
  gap: .375rem;
  align-items: center;
  color: var(--primary-text);
}
.summary > footer { --gap: .125rem; margin-inline-start: -.5rem }
.read-by { flex-basis: 100%; padding: 0 .5rem .25rem }
.opener[aria-expanded=true] svg { rotate: 90deg }
.originals {
  display: grid;
  grid-template-columns: minmax(0, 1fr);
  gap: .25rem;
  margin-block-end: .5rem;
  padding: .25rem;
  border: 1px solid var(--border);
  border-radius: var(--radius);
  background: var(--background);
}

/* Catching up */
.summary:is(.correction, .retraction) {
  border-color: color-mix(in oklab, var(--destructive) 45%, transparent);
  background: color-mix(in oklab, var(--destructive) 5%, var(--card));
}
.summary.retraction { padding-block-end: .875rem }
.summary.retraction > header strong { color: var(--destructive) }
.retraction blockquote { margin: 0; color: var(--muted-foreground) }
.overview { display: grid; gap: .5rem; margin-block: .25rem .75rem }
.overview h2 { display: flex; gap: .5rem; align-items: center; font-size: 1.25rem }
.overview.done svg { color: var(--success) }
.saving { display: flex; gap: .75rem; align-items: center; white-space: nowrap }
.saving .track { flex: 1; height: .75rem; border-radius: 1rem; background: var(--border) }
.saving .kept {
  height: 100%;
  border-radius: inherit;
  background: linear-gradient(90deg, var(--primary), var(--amber));
}
.finish {
  display: flex;
  justify-content: center;
  padding-block: 1.25rem;
  border-block-start: 1px solid var(--border);
}

/* Writing */
.composer { gap: .625rem; max-width: none }
.composer textarea { width: 100%; min-height: 4.5rem }
.composer select { width: auto; max-width: 100% }
.message .composer { margin-block: .375rem .625rem }
dialog.roomy { width: 40rem }
dialog .composer { gap: 1rem }
dialog .composer textarea { min-height: 8rem }

/* Summarizing */
.message.selected {
  border-color: color-mix(in oklab, var(--primary) 35%, transparent);
  background: color-mix(in oklab, var(--primary) 7%, var(--card));
}
.message.changed { border-color: var(--amber) }
.selection-bar {
  position: sticky;
  bottom: 4.5rem;
  padding: .625rem 1rem;
  box-shadow: 0 6px 24px #0003;
}
.desk { display: grid; gap: 1.5rem; align-items: start }
.notepad textarea { min-height: 10rem }
.wrong-box { display: grid; gap: .125rem }
.clash blockquote { margin: 0; max-height: 12rem; overflow: auto }
@media (min-width: 64rem) {
  .selection-bar { bottom: 1rem }
  .desk { grid-template-columns: minmax(0, 1fr) 24rem }
  .notepad { position: sticky; top: 1rem; max-height: calc(100dvh - 2rem); overflow: auto }
}

/* Coverage */
.to-do > li { align-items: center }
.reading > h2 { margin-block-start: 1rem }
.summary.stale { border-style: dashed; border-color: var(--warning); background: none }
.summary.stale > .text, .summary.stale > header strong { color: var(--muted-foreground) }
.coverage-map { display: grid; gap: .25rem; margin: 0 }
.lane { position: relative; height: 1.625rem }
.bar {
  position: absolute;
  inset-block: 0;
  min-width: 3px;
  overflow: hidden;
  border-radius: .375rem;
  font-size: .75rem;
  font-weight: 600;
  line-height: 1.5rem;
  text-align: center;
  white-space: nowrap;
}
.swatch {
  display: inline-block;
  width: .75rem;
  height: .75rem;
  margin-inline-end: .375rem;
  border-radius: .1875rem;
  vertical-align: -.0625rem;
}
:is(.bar, .swatch).current {
  border: 1px solid var(--card);
  background: var(--primary);
  color: var(--primary-foreground);
}
:is(.bar, .swatch).stale {
  border: 1px dashed var(--warning);
  background: color-mix(in oklab, var(--amber) 22%, var(--card));
}
:is(.bar, .swatch).draft { border: 1px dashed var(--muted-foreground) }
.axis {
  display: flex;
  justify-content: space-between;
  border-block-start: 1px solid var(--border);
  color: var(--muted-foreground);
}
.coverage-map figcaption { justify-content: center; text-transform: capitalize }

/* Signing in */
.welcome { width: 100%; max-width: 24rem; margin: 6vh auto .75rem; padding-block-end: 3.5rem }
.sign-in { width: 100%; max-width: 24rem; margin-inline: auto }
.signed-out { visibility: hidden }
.sign-in-again { width: 26rem; border: 0; background: none; box-shadow: none }
.sign-in-again[open] { display: grid; gap: 1rem }
.sign-in-again > .row { order: -1 }
.sign-in-again::backdrop { background: var(--background) }
fieldset[name=code] { display: contents }
