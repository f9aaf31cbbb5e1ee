li { align-items: center }
.thumbnail { flex: 0 0 17rem; --jacket-width: 6rem; --jacket-max-width: 10rem }
