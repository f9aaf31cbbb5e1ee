main { display: flex; flex-wrap: wrap; gap: 2rem 4rem; place-content: center; align-items: center; max-width: 60rem; min-height: 100dvh; margin-inline: auto; padding: 1.5rem }
.stack { flex: 1 1 20rem; text-align: center }
h1::after { content: ""; display: block; width: 9rem; height: 9px; margin: 0.9rem auto 0; background: var(--trim) }
main :global(figure) { max-width: min(20rem, 45vw) }
main :global(figcaption) { display: none }
