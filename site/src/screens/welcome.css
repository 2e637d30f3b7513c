.welcome { display: grid; grid-template-columns: minmax(0, 1fr); gap: 2rem 3rem; align-items: start }
.pitch { display: grid; gap: 1.4rem }
.pitch h1 { font-size: clamp(2.2rem, 4.4vw, 3.4rem); line-height: 1.04 }
.pitch > p { margin: 0; font-size: 1.1rem; line-height: 1.55 }
.outline { display: grid; gap: 0.6rem; margin: 0; padding: 1.4rem 0 0 1.2rem; border-top: 1px solid var(--border) }

@media (width >= 62rem) {
  .welcome { grid-template-columns: minmax(0, 1fr) minmax(0, 1.9fr) }
  .pitch { padding-top: 2.5rem }
}
