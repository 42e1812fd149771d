.sign-here { display: grid; grid-template-columns: 1fr auto; align-items: end; gap: .5rem }
.sign-here button { align-self: end; margin: 0 }
