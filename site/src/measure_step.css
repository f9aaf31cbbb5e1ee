h2 { font-size: 1.35rem; outline: none; scroll-margin-top: 12rem }

.lengths { display: grid; gap: 0.75rem; align-items: end; grid-template-columns: repeat(auto-fill, minmax(9rem, 1fr)) }
input { min-height: 3rem; font-size: 1.25rem }
