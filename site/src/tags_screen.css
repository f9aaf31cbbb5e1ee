.tag { padding: 1.25rem; border: 2px dashed var(--muted-foreground); border-radius: var(--radius); background: var(--card); break-inside: avoid }
.tag hgroup { flex: 1 }
.tag small { text-align: center }
.size { font-size: 2.5rem; line-height: 1 }
