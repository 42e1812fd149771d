.signer { overflow-wrap: anywhere }
.signer small, .signed-for { display: block; color: var(--muted-foreground) }
.namesake { display: block }

@media print {
  .namesake { display: none }
}
