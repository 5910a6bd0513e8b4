.center-name { margin: 0; padding-inline: 0.6rem; font-weight: 600; color: var(--muted-foreground) }
.center-picker { flex-shrink: 1; justify-content: space-between; min-width: 0; max-width: 100% }
.center-name, .center-picker span { overflow: hidden; text-overflow: ellipsis; white-space: nowrap }

/* The menu has each name in full, which may be one word of 100 letters. */
:global(.center-list) { overflow-wrap: anywhere }
:global(.center-list [role=menuitem]) { height: auto; padding-block: 0.35rem; white-space: normal }
