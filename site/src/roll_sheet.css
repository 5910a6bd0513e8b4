.roll { --seat: 15px }
.stepper { padding: 0.75rem; border: 1px solid var(--border); border-radius: var(--radius) }
.stepper > div { display: grid; flex: 1 }
.names { display: grid; grid-template-columns: 1fr 1fr; gap: 0.35rem 1rem; margin: 0; padding: 0; list-style: none }
.names li { margin: 0 }
