.size-chips { display: flex; flex-wrap: wrap; gap: 0.5rem }
.remove { margin-inline-start: auto }
