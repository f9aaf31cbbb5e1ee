@import "stet/look";

/* The tan and black of turnout gear. Red and blue are kept for tight and loose. */
@palette { color: #8a6414; gray: warm; buttons: ink }

:root {
  /* A jacket's reflective trim. */
  --trim: linear-gradient(#e3e635 34%, #c4c7cc 34% 66%, #e3e635 66%);
}

.shell > header { border-block-end: 6px solid transparent; background: linear-gradient(var(--card), var(--card)) padding-box, var(--trim) bottom / 100% 6px no-repeat border-box }
.short-form { max-width: 30rem }

.sign-in { width: 100%; max-width: 24rem; margin-inline: auto }
.signed-out { visibility: hidden }
.sign-in-again { width: 26rem; border: 0; background: none; box-shadow: none }
.sign-in-again[open] { display: grid; gap: 1rem }
.sign-in-again > .row { order: -1 }
.sign-in-again::backdrop { background: var(--background) }
fieldset[name=code] { display: contents }
