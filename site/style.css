@import "stet/look";

@palette { color: #4a56b8; gray: warm }

:root {
  --radius: 0.75rem;
  --font-heading: ui-rounded, "Nunito", "Quicksand", var(--font-sans);
  --sun: #f2a516;
  --leaf: light-dark(#23895a, #55c28d);
}

/* These are for several screens. A rule for one screen or part is in a .css file beside it. */

/* A name may be one word of 100 letters. */
main, dialog, #notices { overflow-wrap: anywhere }
.visitor { height: auto; white-space: normal }

.side-by-side { display: grid; grid-auto-flow: column; grid-auto-columns: minmax(0, 1fr); gap: 0.75rem }
td .badge, th .badge { margin-inline-start: 0.35rem }
.note { font-style: italic; color: var(--muted-foreground); overflow-wrap: anywhere }
