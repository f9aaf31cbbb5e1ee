.size-chips { display: flex; flex-wrap: wrap; gap: 0.5rem }
.remove { margin-inline-start: auto }
.adder { display: flex; flex-wrap: wrap; gap: 0.5rem }
.adder > :not(button) { flex: 1 1 9rem; width: auto; min-width: 0 }
