h2 { font-size: 1.35rem; outline: none; scroll-margin-top: 12rem }

.sizes { display: grid; gap: 0.5rem; grid-template-columns: repeat(auto-fill, minmax(6rem, 1fr)) }
.sizes .choice { min-height: 4rem; font-size: 1.25rem }
.ratings { --gap: 0.6rem }
.fits { display: grid; gap: 0.4rem; align-items: center; grid-template-columns: 1.3fr repeat(3, 1fr) }

/* These are large, since they're pressed by someone in a bulky jacket. */
.choice { position: relative; display: grid; grid-template-columns: 1fr; place-items: center; align-content: center; width: auto; min-height: 3rem; margin: 0; padding: 0; border: 1px solid var(--input); border-radius: var(--radius); background: var(--card); font-weight: 500 }
.choice input { position: absolute; inset: 0; width: 100%; height: 100%; margin: 0; opacity: 0; cursor: pointer }
.choice:has(:checked) { border-color: var(--foreground); box-shadow: 0 0 0 1px var(--foreground); background: var(--tone); font-weight: 700 }
.choice:is(.tone-tight, .tone-loose):has(:checked) { color: light-dark(white, black) }
.choice:has(:focus-visible) { outline: 2px solid var(--ring); outline-offset: 3px }
