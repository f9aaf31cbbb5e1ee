.area-note q { display: block; font-weight: 400 }
.area-note { padding-block: 0.4rem }
@media (min-width: 56rem) {
  .card { --jacket-width: 14rem }
}
