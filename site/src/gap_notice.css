.gap { display: grid; grid-template-columns: auto minmax(0, 1fr); gap: 0.6rem; padding: 0.7rem 0.85rem; border-radius: 8px; background: var(--red-wash); font-size: 0.93rem }
.gap > :global(svg) { margin-top: 0.15rem; color: var(--red-ink) }
.gap > div { display: grid; gap: 0.6rem; justify-items: start }
p { margin: 0 }
