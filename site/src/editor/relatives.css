.relatives { display: grid; grid-template-columns: repeat(auto-fit, minmax(15rem, 1fr)); gap: 1rem 1.5rem }
.names { display: grid; grid-template-columns: minmax(0, 1fr); gap: 0.3rem; align-content: start; outline: none }
p { display: grid; margin: 0 0 0.2rem }
strong { font-weight: 500 }
small { color: var(--muted-foreground); font-size: 0.8rem }
.name-row { display: flex; gap: 0.25rem }
.name-row :global(input) { flex: 1; width: 100%; min-width: 0 }
.add { justify-self: start; height: auto; color: var(--primary-text); text-align: left; white-space: normal }
.grandchildren { margin-left: 0.8rem; padding-left: 0.5rem; border-left: 2px solid var(--border) }
.grandchildren .add { color: var(--muted-foreground); font-size: 0.8rem }
