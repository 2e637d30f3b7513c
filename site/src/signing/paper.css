.paper {
  padding: clamp(1.1rem, 5vw, 3.5rem);
  border: 1px solid var(--border);
  background: var(--sheet);
  box-shadow: 0 14px 34px -20px #00000059;
  font: 1.05rem / 1.5 var(--font-heading);
  overflow-wrap: anywhere;
}
header { display: flex; flex-wrap: wrap; gap: 0.5rem; align-items: center; justify-content: space-between; padding-bottom: 0.6em; border-bottom: 3px double }
h2 { font-size: 1.8em }
h3 { margin: 1.4em 0 0.4em; color: var(--primary-text); font-size: 1.15em; break-after: avoid }
p { margin: 0 }
.excess { margin-bottom: 0.4em }
ol, ul { margin: 0.5em 0; padding-left: 1.6em }
li { margin: 0 0 0.5em; break-inside: avoid }
.stamp { padding: 0.15rem 0.6rem; border: 2px solid; border-radius: 4px; color: var(--red-ink); font: 700 0.8rem var(--font-sans); rotate: -3deg }
.boxed { padding: 0.6em 0.9em; border: 1.5px solid var(--red-ink); break-inside: avoid }

.blanks { display: grid; grid-template-columns: 3fr 2fr; gap: 1.5em; align-items: end; margin-top: 1.2em; break-inside: avoid; break-before: avoid }
.filled { display: flex; align-items: end; min-height: 2.2em; border-bottom: 1px solid }
.blank small { color: var(--muted-foreground); font: 0.75rem var(--font-sans) }
.autograph { font: italic 1.7em "Snell Roundhand", "Segoe Script", var(--font-heading) }

@media print {
  .paper { padding: 0; border: none; background: none; box-shadow: none; font-size: 10.5pt; line-height: 1.35 }
}
