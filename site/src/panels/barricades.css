.gaps { display: flex; align-items: center; gap: .75rem }
.gaps p { flex: 1; margin: 0 }

li { gap: .6rem; padding-block: .45rem }
li > div { flex: 1 }
select { width: min(15rem, 58%); font-size: .8125rem }

.ordinal {
  display: grid;
  flex: none;
  place-items: center;
  width: 1.4rem;
  height: 1.4rem;
  border-radius: 50%;
  background: var(--foreground);
  color: var(--background);
  font-size: .75rem;
  font-weight: 700;
}
