.signer { overflow-wrap: anywhere }
.signer small { display: block; color: var(--muted-foreground) }
