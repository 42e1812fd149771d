@import "stet/look";

@palette { color: #c92a57; gray: warm }

:root {
  --radius: 10px;
  --font-heading: "Iowan Old Style", "Palatino Linotype", Georgia, "Liberation Serif", serif;

  /* The diagram is like a printed map, so it keeps these colors in the dark. */
  --ink: #33303b;
  --grass: #dfebc9;
  --asphalt: #666a75;
  --agreed: #1f8a55;
  --refused: #c9352b;
}

[data-impact="inside"] { --impact: #ff9dba }
[data-impact="cut_off"] { --impact: #ffc14d }
[data-impact="no_way_in"] { --impact: #8ccbff }
[data-impact="no_way_out"] { --impact: #c7a9ff }
[data-impact="unaffected"] { --impact: #fffdf6 }

h2 { font-family: var(--font-heading); font-size: 1.45rem }
h3 { font-size: 1.05rem }

section.stack { --gap: .75rem }

/* Fields that stand side by side. */
.pair { display: grid; grid-auto-flow: column; grid-auto-columns: minmax(0, 1fr); align-items: start; gap: .75rem }

.impact-label {
  padding: .1rem .5rem;
  border-radius: 1rem;
  background: var(--impact);
  color: var(--ink);
  font-weight: 600;
  white-space: nowrap;
}
