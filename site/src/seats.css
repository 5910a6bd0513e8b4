.seats { display: flex; flex-wrap: wrap; align-content: start; gap: 4px }
.seat-group {
  display: flex;
  flex-wrap: wrap;
  gap: calc(var(--seat, 9px) / 4);
  padding: calc(var(--seat, 9px) / 3);
  border: 1px dashed color-mix(in oklab, var(--muted-foreground) 55%, transparent);
  border-radius: var(--seat, 9px);
}
.staffed { border-color: transparent; background: color-mix(in oklab, var(--primary) 13%, transparent) }
.outside { border-color: transparent; border-inline-start: 2px solid var(--destructive); border-radius: 0 }

.seat { display: inline-block; width: var(--seat, 9px); height: var(--seat, 9px); border-radius: 50%; print-color-adjust: exact }
.seat-regular { background: var(--primary-text) }
.seat-extra { background: var(--leaf) }
.seat-ahead { background: color-mix(in oklab, var(--sun) 25%, var(--card)); box-shadow: inset 0 0 0 2px var(--sun) }
.seat-asking { background: var(--sun); box-shadow: 0 0 0 2px color-mix(in oklab, var(--sun) 40%, transparent) }
.seat-over { background: var(--destructive); border-radius: 20% }
.seat-free { background: var(--card); box-shadow: inset 0 0 0 1.5px var(--primary-text) }
.seat-unstaffed { background: color-mix(in oklab, var(--muted-foreground) 22%, transparent) }

.legend { --seat: 11px; max-width: none; display: flex; flex-wrap: wrap; gap: 0.25rem 1rem; color: var(--muted-foreground); font-size: 0.8rem }
.legend > span { display: inline-flex; align-items: center; gap: 0.35rem }

.headcount { white-space: nowrap }
.headcount strong { font-size: 1.2em }
