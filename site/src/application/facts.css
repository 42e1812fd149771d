dl { display: flex; flex-wrap: wrap; gap: .6rem 2.2rem; margin-block: 1rem }
dt { color: var(--muted-foreground); font-size: .75rem; font-weight: 400 }
dd { margin: 0; font-weight: 600 }
