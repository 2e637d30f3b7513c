.deaths :global(tr) { --row-background: var(--sheet) }
.deaths :global(tr:has(.leaves-gap)) { --row-background: var(--red-wash) }
.person { font-weight: 600 }
.result { display: block; padding-block: 0.4rem }

/* On a phone each row is a card, in which the sentence needs the whole width. */
.deaths :global(td:has(.result)) { grid-column: 1 / -1; flex-basis: 100% }
