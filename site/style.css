@import "stet/look";

/* The tan and black of turnout gear. Red and blue are kept for tight and loose. */
@palette { color: #8a6414; gray: warm; buttons: ink }

:root {
  /* A jacket's reflective trim. */
  --trim: linear-gradient(#e3e635 34%, #c4c7cc 34% 66%, #e3e635 66%);
  --seam: light-dark(#3d362b, #cfc7b8);
  --tight: light-dark(#d33f2a, #f0654f);
  --loose: light-dark(#2569c4, #5a9cf2);
  --right: light-dark(#c3dcc0, #40614a);
}

/* The diagram, the charts and the swatches all color themselves from --tone. */
.tone-listed { --tone: light-dark(#e3cd9c, #6e5a2e) }
.tone-unknown { --tone: light-dark(#dedbd5, #46433e) }
.tone-right { --tone: var(--right) }
.tone-tight { --tone: var(--tight) }
.tone-loose { --tone: var(--loose) }
.tone-partly_tight { --tone: light-dark(#f6b3a3, #8f4a3f) }
.tone-partly_loose { --tone: light-dark(#a9c9f3, #3b5d8c) }
.tone-mixed { --tone: light-dark(#9560c4, #b088dc) }
.tone-split { --tone: light-dark(#f2c230, #d9a81e) }

.shell > header { border-block-end: 6px solid transparent; background: linear-gradient(var(--card), var(--card)) padding-box, var(--trim) bottom / 100% 6px no-repeat border-box }
.wide-form, .alert, .legend { max-width: none }

.sign-in { width: 100%; max-width: 24rem; margin-inline: auto }
.signed-out { visibility: hidden }
.sign-in-again { width: 26rem; border: 0; background: none; box-shadow: none }
.sign-in-again[open] { display: grid; gap: 1rem }
.sign-in-again > .row { order: -1 }
.sign-in-again::backdrop { background: var(--background) }
fieldset[name=code] { display: contents }

/* What people type may have its own line breaks, or none at all. */
main { overflow-wrap: anywhere }
.segmented > a { white-space: nowrap }
.list small { white-space: normal }
.written { white-space: pre-line }

.back-link { display: flex; width: fit-content; align-items: center; gap: 0.35rem; color: var(--muted-foreground); text-decoration: none }
.back-link:hover { color: var(--foreground) }

.cards { display: grid; gap: 1rem; grid-template-columns: repeat(auto-fill, minmax(min(100%, 20rem), 1fr)) }
.cards > * { min-width: 0; align-content: start }
.cards:empty { display: none }
.tile { color: inherit; text-decoration: none; --jacket-max-width: 10rem }
.tile:hover { border-color: var(--primary-text) }

.with-aside, .halves { display: grid; gap: 1.5rem; align-items: start; grid-template-columns: minmax(0, 1fr) }
@media (min-width: 56rem) {
  .with-aside { grid-template-columns: minmax(0, 1fr) 22rem }
  .halves { grid-template-columns: repeat(2, minmax(0, 1fr)) }
}

.facts { display: grid; align-items: baseline; grid-template-columns: max-content 1fr; gap: 0.35rem 1rem; margin: 0 }
.facts dt { color: var(--muted-foreground) }
.facts dd { margin: 0 }

.adder { display: flex; flex-wrap: wrap; gap: 0.5rem }
.adder > :not(button) { flex: 1 1 9rem; width: auto; min-width: 0 }

.code { padding: 0.6rem; border-radius: var(--radius); background: var(--muted); font: 600 1.35rem ui-monospace, monospace; letter-spacing: 0.05em; text-align: center }
.wearers { columns: 2; margin: 0; padding: 0; list-style: none; line-height: 1.8 }

.legend { display: flex; flex-wrap: wrap; gap: 0.25rem 1rem; font-size: 0.8rem; color: var(--muted-foreground) }

@media print {
  .unprinted, .back-link, .shell > header { display: none }
}
