/* A card has room for a whole row of columns and its own padding, if the page has. */
.charts { grid-template-columns: repeat(auto-fill, minmax(min(100%, max(16rem, var(--columns) * var(--column) + 3rem)), 1fr)) }
.charts > :global(*) { break-inside: avoid }

/* Where it hasn't, as on a phone, the columns go on in another row, so that none is hidden. */
.chart { display: grid; row-gap: 1rem; grid-template-columns: repeat(auto-fit, minmax(var(--column), 1fr)) }
.column { display: grid; gap: 0.3rem; text-align: center; font-size: 0.75rem; align-content: start }
.column b { margin-inline: 2px }
.turned-names .column b { margin: 0; justify-self: center; writing-mode: vertical-rl; white-space: nowrap }

.bar { position: relative; display: flex; flex-direction: column; height: 8rem; margin-inline: 3px; border-radius: 4px; background: var(--muted); print-color-adjust: exact }
.bar::before { content: ""; position: absolute; inset: 50% -3px auto; border-top: 1px dashed var(--seam); opacity: 0.6 }

.segment { background: var(--tone); font-weight: 600 }
.segment:first-child { border-start-start-radius: 4px; border-start-end-radius: 4px }
.segment:last-child { border-end-start-radius: 4px; border-end-end-radius: 4px }
.segment:not(.tone-right) { color: light-dark(white, black) }

/* A count brings its color with it where its segment is too thin, and keeps clear of the others. */
.count { --line: 1.125rem; position: absolute; left: 50%; translate: -50%; min-width: 0.8rem; padding-inline: 1px; border-radius: 4px; background: var(--tone); line-height: var(--line); white-space: nowrap }
.tone-tight .count { bottom: 0 }
.segment + .tone-right .count { top: clamp(var(--line), var(--loose-share), 100% - var(--line)) }
.segment + .tone-right:not(:last-child) .count { top: clamp(var(--line), var(--loose-share), 100% - 2 * var(--line)) }

.unjudged .segment.segment { color: var(--foreground); background: repeating-linear-gradient(135deg, color-mix(in srgb, var(--tone) 40%, var(--card)) 0 4px, var(--muted) 4px 8px) }
.unjudged .count { background: none }
.unjudged b { color: var(--muted-foreground); font-weight: 400 }
.column:focus-visible { outline: 2px solid var(--ring); outline-offset: -2px; border-radius: 4px }
