.signer { overflow-wrap: anywhere }
.signer small, .signed-for { display: block; color: var(--muted-foreground) }
.signed-for { min-width: 6.25rem; white-space: normal }
.namesake { display: block }

/* The longest result wraps, so that a phone has room for the buttons beside it. */
@media (width < 30rem) {
  .badge:has(+ .signed-for) { height: auto; white-space: normal }
}

@media print {
  .namesake { display: none }
}
