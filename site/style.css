@import "stet/look";

@palette { color: #1f5c4d; gray: warm }

:root {
  --font-size: 16px;
  --font-heading: "Iowan Old Style", "Palatino Linotype", Palatino, Georgia, "Liberation Serif", serif;
  --radius: 8px;
  --desk: light-dark(#f7f3ea, #171613);
  --sheet: light-dark(#fffefb, #211f1b);
  --red-ink: light-dark(#b3261e, #ff9085);
  --red-wash: light-dark(#fcefec, #38201d);
  --green-ink: light-dark(#1c6b45, #7fd6a6);
}

html, body { background: var(--desk) }
h1, h2, h3 { margin: 0; font-family: var(--font-heading); font-weight: 600 }
h1 { font-size: clamp(1.8rem, 4vw, 2.4rem); line-height: 1.1 }
h2 { font-size: 1.35rem }

/* Each share has one of these colors, on every screen. Red is kept for unassigned money, and gray for contingents. */
.tint-0 { --tint: light-dark(#2a8270, #4dbba4) }
.tint-1 { --tint: light-dark(#d0901c, #e5b050) }
.tint-2 { --tint: light-dark(#4673bd, #7fa6e8) }
.tint-3 { --tint: light-dark(#92599f, #c392cf) }
.tint-4 { --tint: light-dark(#7b9132, #aec465) }
.tint-5 { --tint: light-dark(#8d6a4f, #c4a184) }
.tint-6 { --tint: light-dark(#6b7480, #9aa4b1) }

.panel {
  padding: clamp(0.75rem, 2.5vw, 1.5rem);
  border: 1px solid var(--border);
  border-radius: 14px;
  background: var(--sheet);
  box-shadow: 0 1px 2px #0000000a, 0 12px 28px -20px #00000040;
}

.figure { font-variant-numeric: tabular-nums; white-space: nowrap }

/* A screen has a heading, and then its work with a narrower column beside it. */
.screen { display: grid; grid-template-columns: minmax(0, 1fr); gap: 1.5rem }
.screen > hgroup p { max-width: 48rem }
.with-aside { display: grid; grid-template-columns: minmax(0, 1fr); gap: 1.5rem; align-items: start }

@media screen and (width >= 62rem) {
  .with-aside { grid-template-columns: minmax(0, 1fr) 22rem }
}

@media print {
  :root { color-scheme: light }
  html, body { background: none }
  .screen-only { display: none !important }
  .screen, .with-aside { display: block }
}
