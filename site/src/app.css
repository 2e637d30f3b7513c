.masthead, main { max-width: 78rem; margin-inline: auto; padding-inline: clamp(0.75rem, 3vw, 2rem) }
main { padding-block: 0.75rem 4rem }
.masthead { display: flex; flex-wrap: wrap; align-items: center; justify-content: space-between; gap: 0.6rem 1rem; padding-block: 1rem }
.masthead a { display: flex; align-items: center; gap: 0.5rem; color: inherit; text-decoration: none }
.masthead .home { color: var(--primary-text); font: 600 1.2rem var(--font-heading) }

nav { display: flex; gap: 0.25rem; counter-reset: step }
nav a { padding: 0.35rem 0.9rem 0.35rem 0.4rem; border-radius: 2rem; font-size: 0.95rem; counter-increment: step }
nav a::before { content: counter(step); display: grid; place-items: center; width: 1.6rem; height: 1.6rem; border: 1px solid; border-radius: 50%; font-size: 0.8rem }
nav a:hover { background: var(--sheet) }
.masthead nav a[aria-current] { background: var(--primary); color: var(--primary-foreground) }

@media print {
  main { padding-block: 0 }
}
