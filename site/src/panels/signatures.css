.signer { overflow-wrap: anywhere }
.signer small { display: block; color: var(--muted-foreground) }
.namesake { display: block }

@media print {
  .namesake { display: none }
}
