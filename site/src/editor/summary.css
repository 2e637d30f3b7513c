.share-bar { display: flex; gap: 2px; height: 0.9rem; overflow: hidden; border-radius: 1rem; background: var(--muted) }
.share-bar span { background: var(--tint); transition: width 0.3s }

ul { display: grid; gap: 0.4rem; margin: 0; padding: 0; list-style: none; font-size: 0.93rem }
ul:empty { display: none }
li { margin: 0 }
.legend li { display: grid; grid-template-columns: auto minmax(0, 1fr) auto; gap: 0.6rem; align-items: center }
.legend li::before { content: ""; width: 0.7rem; height: 0.7rem; border-radius: 50%; background: var(--tint) }

h3, .total:not(:first-child) { padding-top: 1rem; border-top: 1px solid var(--border); font-size: 1.15rem }
.to-do li { padding-left: 0.7rem; border-left: 2px solid var(--border) }
.to-do button { height: auto; font: inherit; text-align: left; white-space: normal }

@media (width >= 62rem) {
  .summary { position: sticky; top: 1rem; max-height: calc(100dvh - 2rem); overflow-y: auto }
  .summary > * { flex: none }
}
