h3 { margin-top: .5rem }
input { width: 100%; min-width: 0 }

.conditions:empty { display: none }
.conditions p { margin: 0; font-size: .8125rem }

.duties { display: grid; gap: .5rem }
.duty { display: grid; grid-template-columns: 5fr 4fr; align-items: center; gap: .75rem; font-weight: 400 }
.duty > input { grid-area: 1 / 2; margin: 0 }
.duty div { display: flex; align-items: center; gap: .25rem }
