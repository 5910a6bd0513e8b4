.cards {
  display: grid;
  grid-template-columns: repeat(auto-fill, minmax(min(100%, 17rem), 1fr));
  gap: 1rem;
  padding: 0;
  list-style: none;
}
.cards > li { margin: 0 }

.facts { display: grid; grid-template-columns: auto 1fr; align-items: baseline; gap: 0.3rem 1rem; margin: 0 }
.facts > * { margin: 0 }
.facts dt { color: var(--muted-foreground); font-weight: normal }
