.sign-here { display: grid; grid-template-columns: 1fr auto; align-items: end; gap: .5rem }
