.tag { padding: 1.25rem; border: 2px dashed var(--muted-foreground); border-radius: var(--radius); background: var(--card); break-inside: avoid; container-type: inline-size }
.tag small { text-align: center }

/* Where two things don't fit side by side, the second takes a line of its own. */
.tag hgroup { flex: 1 1 auto }
.tag dl { display: grid; gap: 0.35rem; margin: 0 }
.tag dl > .row { align-items: baseline; gap: 0 1rem }
.tag dd { margin: 0 }

/* This shrinks until its longest word fits across the tag, even in the widest letters. */
.size { font-size: min(2.5rem, 88cqi / var(--letters)); line-height: 1 }
