.deaths :global(tr) { --row-background: var(--sheet) }
.deaths :global(tr:has(.leaves-gap)) { --row-background: var(--red-wash) }
.person { font-weight: 600 }
.result { display: block; padding-block: 0.4rem }
