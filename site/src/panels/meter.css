.meter { display: grid; gap: .7rem; padding: .9rem 1.1rem; border-radius: 14px; transition: background .3s }
.met { border-color: var(--agreed); background: color-mix(in oklab, var(--agreed) 10%, var(--card)) }

dl { display: flex; justify-content: space-between; gap: 1rem; margin: 0 }
dl div { display: flex; flex-direction: column-reverse; justify-content: start }
dt { color: var(--muted-foreground); font-size: .8125rem; font-weight: 400 }
dd { margin: 0; font: 700 2.1rem/1.1 var(--font-heading); font-variant-numeric: lining-nums }
p { margin: 0; font-weight: 600 }

.undated { display: grid; justify-items: start; gap: .5rem; padding-top: .7rem; border-top: 1px solid var(--border) }
.undated p { font-size: .8125rem; font-weight: 400 }
.undated button { height: auto; padding-block: .35rem; white-space: normal }

.squares { display: flex; gap: 2px; height: .9rem }
.squares:empty, span { border-radius: 3px; background: var(--border) }
span { position: relative; flex: 1; transition: background .3s }
.agreed { background: var(--agreed) }
.refused { background: var(--refused) }

/* The finishing line stands after the last household that's needed. */
.goal::after { content: ""; position: absolute; inset: -5px -2px -5px auto; width: 2px; background: var(--foreground) }
