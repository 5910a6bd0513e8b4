@import "stet/look";

@palette { color: #4a56b8; gray: warm }

:root {
  --radius: 0.75rem;
  --font-heading: ui-rounded, "Nunito", "Quicksand", var(--font-sans);
  --sun: #f2a516;
  --leaf: light-dark(#23895a, #55c28d);
}

/* A name may be one word of 100 letters. */
main, dialog, #notices, .center-list { overflow-wrap: anywhere }
.visitor, .center-list [role=menuitem] { height: auto; white-space: normal }
.center-list [role=menuitem] { padding-block: 0.35rem }

.brand { white-space: nowrap }
.brand svg { color: var(--sun) }
.account { flex-wrap: nowrap; justify-content: space-between }
.account a { display: flex; align-items: center; gap: 0.5rem; min-width: 0; color: inherit; text-decoration: none }
.center-name { margin: 0; padding-inline: 0.6rem; font-weight: 600; color: var(--muted-foreground) }
.center-picker { flex-shrink: 1; justify-content: space-between; min-width: 0; max-width: 100% }
.center-name, .center-picker span { overflow: hidden; text-overflow: ellipsis; white-space: nowrap }
/* A phone has room for the app's name or for enough of the center's to tell which it is. */
@media (width < 30rem) {
  header:has(.center-picker) .brand span { display: none }
}

.side-by-side { display: grid; grid-auto-flow: column; grid-auto-columns: minmax(0, 1fr); gap: 0.75rem }
.cards {
  display: grid;
  grid-template-columns: repeat(auto-fill, minmax(min(100%, 17rem), 1fr));
  gap: 1rem;
  padding: 0;
  list-style: none;
}
.cards > li { margin: 0 }
td .badge, th .badge { margin-inline-start: 0.35rem }
.planned-change { --gap: 0.6rem; padding-top: 0.75rem; border-top: 1px solid var(--border) }
.timeline { margin: 0; padding: 0; list-style: none; white-space: normal }
.timeline li { margin: 0; padding-inline-start: 1em; text-indent: -1em }
td .timeline { min-width: 8rem; overflow-wrap: anywhere }
/* A data table's cells otherwise stay on one line, and push its last columns out of view. */
@media (width >= 48rem) {
  tbody .wraps { max-width: 9rem; white-space: normal; overflow-wrap: break-word }
  tbody .addresses { min-width: 11rem; white-space: normal; overflow-wrap: anywhere }
}
h1 .badge { margin-inline-start: 0.6rem; vertical-align: middle }
.note { font-style: italic; color: var(--muted-foreground); overflow-wrap: anywhere }
.facts { display: grid; grid-template-columns: auto 1fr; align-items: baseline; gap: 0.3rem 1rem; margin: 0 }
.facts > * { margin: 0 }
.facts dt { color: var(--muted-foreground); font-weight: normal }

/* Accounts */
.password { max-width: 28rem }
.sign-in { width: 100%; max-width: 24rem; margin-inline: auto }
.signed-out { visibility: hidden }
.sign-in-again { width: 26rem; border: 0; background: none; box-shadow: none }
.sign-in-again[open] { display: grid; gap: 1rem }
.sign-in-again > .row { order: -1 }
.sign-in-again::backdrop { background: var(--background) }
fieldset[name=code] { display: contents }
