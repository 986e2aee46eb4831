progress { flex: 0 1 14rem; width: auto; min-width: 4rem; align-self: center }
.verdict { flex: 0 0 7rem; align-self: center; text-align: end }

@media (max-width: 40rem) { progress { display: none } }
