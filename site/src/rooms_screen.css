.usual-week { display: grid; grid-template-columns: repeat(auto-fit, minmax(8rem, 1fr)); gap: 0.5rem }
.usual-day {
  display: grid;
  align-content: start;
  gap: 0.4rem;
  padding: 0.75rem;
  border-radius: var(--radius);
  background: var(--muted);
}
.usual-day .row { justify-content: space-between }
