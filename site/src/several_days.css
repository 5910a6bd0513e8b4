.range > button { min-height: 2.75rem; justify-self: stretch }
.outcome { display: flex; align-items: start; gap: 0.5rem; padding: 0.85rem 1rem }
.outcome > .stack { --gap: 0.6rem; flex: 1; min-width: 0 }
.changed {
  display: grid;
  grid-template-columns: repeat(auto-fill, minmax(6.5rem, 1fr));
  gap: 0.25rem 0.5rem;
  margin: 0;
  padding: 0;
  list-style: none;
}
.changed li { margin: 0 }
