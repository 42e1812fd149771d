.street { display: grid; grid-template-columns: 7.5rem 1fr; align-items: baseline; padding-top: .9rem; border-top: 1px solid var(--border) }
.street div, details div { display: flex; flex-wrap: wrap; gap: .4rem }
h3 { margin: 0 }

.to-ask .door {
  flex-direction: column;
  justify-content: start;
  gap: .45rem;
  width: 2.6rem;
  height: 3.6rem;
  padding: .6rem 0 0;
  border: 1.5px solid var(--ink);
  border-radius: 1.3rem 1.3rem 3px 3px;
  background: radial-gradient(circle at 82% 60%, var(--ink) 2px, transparent 2.5px) var(--impact);
  color: var(--ink);
  font-weight: 700;
}

.to-ask .door:hover { translate: 0 -2px }

.marks { display: flex; flex-wrap: wrap; gap: .25rem 1rem; color: var(--muted-foreground); font-size: .8125rem }
.marks:empty { display: none }
.marks span { display: flex; align-items: center; gap: .35rem }
