/* It stays in view while the list scrolls, above a phone's bar. */
.ticked { position: sticky; bottom: 1rem; padding: .75rem; box-shadow: 0 2px 12px #0003 }

@media (max-width: 48rem) { .ticked { bottom: 4.5rem } }
