.timeline { margin: 0; padding: 0; list-style: none; white-space: normal }
.timeline li { margin: 0; padding-inline-start: 1em; text-indent: -1em }
:global(td) .timeline { min-width: 8rem; overflow-wrap: anywhere }
:global(h1) .badge { margin-inline-start: 0.6rem; vertical-align: middle }
