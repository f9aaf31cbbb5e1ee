.diagram { display: flex; flex-wrap: wrap; gap: 0.75rem; justify-content: center }
figure { flex: 1 1 var(--jacket-width, 8rem); max-width: var(--jacket-max-width, 22rem); margin: 0 }
figcaption { text-align: center; font-size: 0.8rem; color: var(--muted-foreground) }
svg { display: block; width: 100%; height: auto }

path, .flap { stroke: var(--seam); stroke-width: 1; stroke-linejoin: round }
.part path { fill: var(--tone, var(--card)); transition: fill 0.2s }
.flap { fill: var(--card) }
.clasps { stroke-width: 2.5; stroke-linecap: round }

circle { fill: var(--card); stroke: var(--seam); stroke-width: 0.75 }
text { fill: var(--foreground); font-size: 9px; font-weight: 700; text-anchor: middle; dominant-baseline: central; cursor: default }

.swatch { display: inline-flex; align-items: baseline; gap: 0.45em }
.swatch::before { content: ""; flex: none; width: 0.75em; height: 0.75em; border-radius: 3px; background: var(--tone); print-color-adjust: exact }
