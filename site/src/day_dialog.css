.offer {
  padding: 0.75rem;
  border-radius: var(--radius);
  background: color-mix(in oklab, var(--leaf) 12%, transparent);
}
.offer > div { display: grid; flex: 1 }
.offer button { border: 1px solid var(--border); background: var(--card) }
