.planner { display: flex; flex-wrap: wrap; align-items: start; gap: 2rem }
.planner > .stack { flex: 3 1 32rem; min-width: 0 }
.planner > aside.stack { flex: 1 1 15rem }
aside ul { display: grid; gap: 0.5rem; margin: 0; padding: 0 }
aside li { --gap: 0.35rem; margin: 0; padding: 0.85rem 1rem }
.announced { display: contents }

.calendar { display: grid; grid-template-columns: repeat(5, minmax(0, 1fr)); gap: 0.5rem }
.weekday { text-align: center; font-weight: 600; color: var(--muted-foreground) }

.day {
  display: flex;
  flex-direction: column;
  justify-content: space-between;
  align-items: start;
  min-height: 5.75rem;
  padding: 0.6rem 0.7rem;
  border: 1px solid var(--border);
  border-radius: var(--radius);
  background: var(--card);
  text-align: start;
}
.day:enabled:hover { border-color: var(--primary-text) }
.day[aria-current] .date { text-decoration: underline 3px var(--sun); text-underline-offset: 0.3em }
.date { font-weight: 600; white-space: nowrap }
.caption { font-size: 0.85rem; line-height: 1.2; overflow-wrap: anywhere }

.kind-not_enrolled, .kind-unavailable { border-color: transparent; background: var(--muted); color: var(--muted-foreground) }
.kind-not_enrolled:disabled { opacity: 1 }
.kind-regular { border-color: transparent; background: color-mix(in oklab, var(--primary) 18%, var(--card)) }
.kind-at_home .caption:not(.success) { color: var(--muted-foreground) }
.kind-waiting { border: 2px dashed var(--sun) }
.kind-waiting .caption { color: inherit; font-weight: 600 }
.kind-granted { border-color: transparent; background: color-mix(in oklab, var(--leaf) 30%, var(--card)) }
.kind-given_up, .kind-no_free_place { border: 1px dashed var(--primary-text) }
:is(.kind-given_up, .kind-no_free_place) .date { text-decoration: line-through }

@media (width < 40rem) {
  .calendar { gap: 0.25rem }
  .day { min-height: 4.75rem; padding: 0.4rem; font-size: 0.85rem }
  .caption { font-size: 0.72rem }
}
