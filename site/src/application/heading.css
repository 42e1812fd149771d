header { display: flex; flex-wrap: wrap; align-items: center; justify-content: space-between; gap: 1rem; padding-bottom: 1rem; border-bottom: 3px double }
header p { margin: 0; font-size: .75rem; letter-spacing: .06em; text-transform: uppercase }
h2 { margin: .3rem 0 0; font-size: 2rem }
