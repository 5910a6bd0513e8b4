.brand { white-space: nowrap }
.brand :global(svg) { color: var(--sun) }
.account { flex-wrap: nowrap; justify-content: space-between }
.account a { display: flex; align-items: center; gap: 0.5rem; min-width: 0; color: inherit; text-decoration: none }
.signed-out { visibility: hidden }

/* A phone has room for the app's name or for enough of the center's to tell which it is. */
@media (width < 30rem) {
  header:has(:global(.center-picker)) .brand span { display: none }
}
