aside { border-radius: 14px; background: color-mix(in oklab, var(--primary) 6%, var(--card)) }
ol { display: grid; gap: .5rem; margin: 0; padding-inline-start: 1.2rem }
li::marker { color: var(--primary-text); font-weight: 700 }
