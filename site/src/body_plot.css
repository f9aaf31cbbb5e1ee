.rows { display: grid; grid-template-columns: fit-content(6rem) minmax(14rem, 1fr); column-gap: 0.9rem; padding-inline-end: 1rem }
@media screen {
  .rows { overflow-x: auto }
}
.size-row { display: grid; grid-column: 1 / -1; grid-template-columns: subgrid; align-items: center; padding-block: 0.5rem; border-block-end: 1px solid var(--border); break-inside: avoid }
.size { display: grid; line-height: 1.25 }
small { font-size: 0.7rem; color: var(--muted-foreground); white-space: nowrap }

.track { position: relative }
.band { position: absolute; inset-block: -0.3rem -0.15rem; min-width: 2px; border-inline: 1px solid var(--muted-foreground); background: color-mix(in srgb, var(--primary) 16%, transparent); print-color-adjust: exact }
.axis { position: relative; grid-column: 2; height: 1.5rem }
.axis small { position: absolute; top: 0.25rem; width: 2rem; margin-inline-start: -1rem; text-align: center }

.mark { display: inline-grid; place-content: center; width: 1.1rem; height: 1.1rem; border: 1px solid var(--seam); border-radius: 50%; background: var(--tone); color: var(--foreground); font-size: 0.65rem; font-weight: 700; line-height: 1; text-decoration: none; print-color-adjust: exact }
.mark:not(.tone-right) { color: light-dark(white, black) }
.mark.left-out { border: 1px dashed var(--foreground); border-radius: 2px; background: var(--card); color: var(--foreground); font-weight: 400 }
.track .mark { position: absolute; margin-inline-start: -0.55rem }
