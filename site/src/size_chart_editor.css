hgroup { flex: 1 1 16rem }
.unit { max-width: 20rem }

.measurements { display: flex; flex-wrap: wrap; gap: 0.5rem; margin: 0; padding: 0; list-style: none }
.measurements:empty { display: none }
.measurements li { display: flex; align-items: center; gap: 0.25rem; padding-block: 0.2rem; padding-inline: 0.75rem 0.2rem; border: 1px solid var(--border); border-radius: var(--radius) }

.ends { display: flex; align-items: baseline; gap: 0.4rem; padding-block: 0.3rem }
.ends > div { flex: 0 1 6rem; min-width: 4.5rem }
