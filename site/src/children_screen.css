/* A data table's cells otherwise stay on one line, and push its last columns out of view. */
@media (width >= 48rem) {
  :global(tbody .wraps) { max-width: 9rem; white-space: normal; overflow-wrap: break-word }
  :global(tbody .addresses) { min-width: 11rem; white-space: normal; overflow-wrap: anywhere }
}
