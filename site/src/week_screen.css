.board { display: grid; grid-template-columns: repeat(5, minmax(9.5rem, 1fr)); gap: 0.5rem; padding: 2px; overflow-x: auto }
.board h2 { grid-column: 1 / -1; position: sticky; left: 0; justify-self: start; margin: 0.6rem 0 0 }
.heading {
  display: flex;
  justify-content: space-between;
  align-items: center;
  min-height: 2.25rem;
  padding-inline-start: 0.25rem;
  border-bottom: 2px solid var(--border);
}

.cell {
  display: flex;
  flex-direction: column;
  align-items: stretch;
  gap: 0.5rem;
  min-height: 7.5rem;
  padding: 0.75rem;
  border: 1px solid var(--border);
  border-radius: var(--radius);
  background: var(--card);
  text-align: start;
}
button.cell:hover { border-color: var(--primary-text) }
.shut { border-color: transparent; background: var(--muted); color: var(--muted-foreground) }
.overfilled { border-color: var(--destructive); background: color-mix(in oklab, var(--destructive) 7%, var(--card)) }
.top { display: flex; flex-wrap: wrap; justify-content: space-between; align-items: baseline; column-gap: 0.5rem }
.outlook { font-weight: 600 }
.summary { margin-top: auto }
.summary span { white-space: nowrap }
