.paper { --background: #fff; background: #fff; color: #22202a; overflow-wrap: anywhere }

@media screen {
  .paper { padding: clamp(1rem, 4vw, 3rem); border-radius: 4px; box-shadow: 0 1px 3px #0003, 0 12px 32px #0001 }
}

h3 { margin: 1.75rem 0 .6rem; padding-bottom: .25rem; border-bottom: 1px solid; font-size: 1.2rem; break-after: avoid }
h4 { margin: 0; font: 700 1em var(--font-sans) }
p, ol { margin-block: .4rem }
li { margin-block: .1rem }

.stamp {
  padding: .2rem .7rem;
  margin-inline-end: .5rem;
  rotate: -5deg;
  border: 3px solid;
  border-radius: 6px;
  color: var(--refused);
  font-size: 1.05rem;
  letter-spacing: .08em;
  text-transform: uppercase;
}

.stamp.ready { color: var(--agreed) }

figure { margin: 0; border: 1px solid var(--border); pointer-events: none }
.routes { display: grid; grid-template-columns: repeat(auto-fit, minmax(min(18rem, 100%), 1fr)); gap: .75rem 1rem }
figure, footer, .closure, .routes > div { break-inside: avoid }
.consent :global(td) { height: auto; padding-block: .25rem }

footer { display: grid; grid-template-columns: 2fr 1fr; gap: 2rem; padding-top: 4rem }
footer span { padding-top: .25rem; border-top: 1px solid; font-size: .75rem }
