.diagram { container-type: inline-size }
.streams { display: grid; grid-template-columns: fit-content(25%) 1fr min(46%, 21rem) }
ul { margin: 0; padding: 0; list-style: none; min-width: 0 }
li { margin: 0 }
small { color: var(--muted-foreground); font-size: 0.78rem }
strong { font-weight: 600 }
.stranded { color: var(--red-ink) }

.sources { display: flex; flex-direction: column; padding-right: 0.9rem; text-align: right }
.sources li { display: grid; flex-basis: 0; min-height: 0; align-content: center; font-size: 0.85rem; line-height: 1.3 }
.sources strong { overflow: hidden; text-overflow: ellipsis; white-space: nowrap }

/* The drawing is stretched to the height of the rows, which are all equally tall. */
.ribbons { position: relative }
.ribbons svg { position: absolute; width: 100%; height: 100%; overflow: visible }
path { vector-effect: non-scaling-stroke; transition: d 0.7s ease-in-out }
.bar { stroke: var(--tint); stroke-width: 8px }
.ribbon { opacity: 0; transition: opacity 0.3s 0.4s }
.ribbon.flowing { opacity: 1; transition-delay: 0s }
.ribbon.lost { --tint: var(--red-ink) }
.band { fill: var(--tint); stroke: var(--tint); stroke-width: 0.75px; opacity: 0.42 }
.excess .band { fill-opacity: 0.2; stroke-width: 1.25px; stroke-dasharray: 5 4; opacity: 1 }
.coins { fill: none; stroke: var(--tint); stroke-width: 4px; stroke-linecap: round; stroke-dasharray: 0 18 }
.flowing .coins { animation: drift 4s ease-out }
@keyframes drift { to { stroke-dashoffset: -180 } }

.recipients { display: grid; grid-template-columns: minmax(0, 1fr); grid-auto-rows: 1fr }
.recipients li { min-height: 3.5rem; padding-block: 0.15rem }
.recipient {
  position: relative;
  display: flex;
  align-items: center;
  gap: 0.6rem;
  width: 100%;
  height: 100%;
  padding: 0.25rem 0.7rem;
  border: 1px solid transparent;
  border-radius: 8px;
  color: var(--muted-foreground);
  font-size: 0.95rem;
  line-height: 1.25;
  transition: background-color 0.3s, border-color 0.3s;
}
.recipient.paid { border-color: var(--border); background: var(--desk); color: var(--foreground) }
label.recipient:hover { border-color: var(--muted-foreground) }
.recipient:has(:focus-visible) { outline: 2px solid var(--ring) }

/* The checkbox covers its row unseen, and the cross is drawn in its place. */
.recipient input { position: absolute; z-index: 1; inset: 0; width: 100%; height: 100%; margin: 0; opacity: 0; cursor: pointer }
.cross { display: grid; flex: none; place-items: center; width: 1.5rem; height: 1.5rem; border: 1px solid var(--input); border-radius: 50%; color: var(--muted-foreground); font-size: 0.8rem }
.dead .cross { border-color: var(--red-ink); background: var(--red-ink); color: var(--sheet) }

.who { display: grid; flex: 1; min-width: 0 }
.name { overflow-wrap: anywhere }

/* Every row is as tall as the tallest, so one person's many roles have to stop somewhere. */
.roles { display: -webkit-box; -webkit-box-orient: vertical; -webkit-line-clamp: 3; overflow: hidden; overflow-wrap: anywhere }
.dead .name { text-decoration: line-through 2px var(--red-ink) }
.sum { display: grid; text-align: right }
.recipient:not(.paid, .stranded) .amount { font-weight: 400 }
.gain { color: var(--green-ink) }

.unassigned { border: 1px dashed var(--border) }
.unassigned .cross { border: none; color: inherit; font-size: 1rem }
.unassigned.stranded { border-color: var(--red-ink); background: var(--red-wash); color: var(--red-ink) }

.key { display: block; margin-top: 0.5rem }
.tally { margin: 0.9rem 0 0; padding: 0.8rem 0.7rem 0; border-top: 3px double var(--border); font-size: 0.95rem; text-align: right }

@container (width < 34rem) {
  .streams { grid-template-columns: 1fr 82% }
  .sources { display: none }
  .recipient { gap: 0.4rem; padding-inline: 0.45rem; font-size: 0.88rem }
}

@media (prefers-reduced-motion: reduce) {
  path, .ribbon { transition: none }
  .flowing .coins { animation: none }
}
