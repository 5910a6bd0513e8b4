.request {
  --seat: 12px;
  display: grid;
  grid-template-columns: 4.25rem minmax(0, 3fr) minmax(0, 4fr) 11.5rem;
  align-items: start;
  gap: 0 1.25rem;
}
.request p, .request h2 { margin: 0 }
.who, .verdict, .answers { display: grid; gap: 0.4rem; margin: 0 }
.verdict { justify-items: start }
.answers p { text-align: center }
.phone { white-space: nowrap }
.hint { display: flex; gap: 0.4rem }
.hint :global(svg) { flex: none; margin-top: 0.2em; color: var(--leaf) }

/* The date looks like a leaf from a tear-off calendar. */
.leaf { display: grid; overflow: hidden; border: 1px solid var(--border); border-radius: 0.6rem; text-align: center }
.leaf span { padding: 0.1rem; background: var(--primary); color: var(--primary-foreground); font-size: 0.8rem; font-weight: 600 }
.leaf strong { padding: 0.55rem 0 }

@media (width < 72rem) {
  .request { grid-template-columns: 4.25rem minmax(0, 1fr) }
  .verdict, .answers { grid-column: 1 / -1; margin-top: 0.9rem }
  .answers { display: flex }
}
