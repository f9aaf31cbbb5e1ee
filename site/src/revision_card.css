.summary { display: grid; gap: 1rem; align-items: start; --jacket-width: 6rem; --jacket-max-width: 10rem }
.counts { --gap: 0.3rem }

@media (min-width: 70rem) {
  .summary { grid-template-columns: minmax(0, 1fr) 18rem }
}
