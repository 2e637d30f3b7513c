#scenario { scroll-margin-top: 1rem }
.controls { display: flex; flex-wrap: wrap; gap: 0.5rem 1rem; align-items: center; justify-content: space-between }
.sample { display: flex; gap: 0.75rem; align-items: center }
.sample .input { width: 11.5rem }
.sample input { min-width: 0; font-weight: 600 }
.verdict .row { --gap: 1.25rem }
.mistake { order: 1; width: 100% }
