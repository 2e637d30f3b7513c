.person-card { display: grid; grid-template-columns: minmax(0, 1fr); gap: 1rem; border-left: 6px solid var(--tint) }
.person-card, .person-card :global(input) { scroll-margin-top: 4rem }
.basics { display: grid; grid-template-columns: minmax(0, 3fr) minmax(0, 2fr) 8.25rem auto; gap: 0.75rem; align-items: end }
.basics input, .limit input { width: 100%; min-width: 0 }
.limit { display: flex; flex-wrap: wrap; gap: 0.5rem 0.75rem; align-items: end }
.limit label { width: 13rem }
.limit small { flex: 1 1 16rem; color: var(--muted-foreground); overflow-wrap: anywhere }

fieldset { margin: 0; padding: 0; border: none }
legend { margin-bottom: 0.4rem; padding: 0; font-size: 1rem; font-weight: 500 }
.choices { display: grid; grid-template-columns: repeat(auto-fit, minmax(12rem, 1fr)); gap: 0.5rem; width: 100% }
.choice { display: flex; gap: 0.6rem; align-items: center; width: auto; padding: 0.55rem 0.7rem; border: 1px solid var(--border); border-radius: 8px; line-height: 1.3; cursor: pointer }
.choice:hover { border-color: var(--tint) }
.choice:has(:checked) { border-color: var(--tint); background: color-mix(in srgb, var(--tint) 12%, transparent) }
.choice span { display: grid }
.choice strong { font-size: 0.93rem; font-weight: 600 }
.choice small { color: var(--muted-foreground); font-size: 0.8rem }

@media (width < 40rem) {
  .basics { grid-template-columns: minmax(0, 1fr) 4.75rem 2.75rem }
  .basics > :nth-child(odd) { grid-column: span 2 }
  .basics .remove { grid-area: 1 / 3 }
}
