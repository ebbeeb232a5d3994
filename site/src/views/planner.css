.planner { justify-content: space-between }
p { display: flex; flex-wrap: wrap; align-items: center; gap: 0 6px; margin: 0 }
small { color: var(--muted-foreground) }
.pair { display: grid; grid-template-columns: 1fr 1fr; gap: 10px }

.shift { display: grid; gap: 5px; padding: 8px 10px; border-radius: 8px; background: var(--secondary) }
.shift p:first-child { display: grid; line-height: 1.3 }
.now { box-shadow: inset 0 0 0 2px var(--primary) }
.left-over { font-size: 0.87rem }

.bar { display: flex; height: 10px; overflow: hidden; border-radius: 3px; background: var(--staff) }
.shift-night .bar { background: var(--accent) }
.bar span { background: var(--job); transition: width 150ms }

.job { display: grid; gap: 2px }
.job :global(svg) { color: var(--job) }
.outlook { margin-inline-start: auto }
.slider { display: flex; align-items: center; gap: 4px }
.slider :global(input) { flex: 1; width: 0; min-width: 0; --primary: var(--job); --ring: var(--job); accent-color: var(--job) }
.percent { width: 2.9em; text-align: end; font-variant-numeric: tabular-nums }

@media (min-width: 901px) and (max-height: 900px) {
  .planner { justify-content: start; gap: 6px; padding-top: 8px }
  .shift { gap: 3px; padding-block: 4px }
  .job { gap: 0 }
  .slider :global(input) { height: 22px; min-height: 0; margin-block: 0 }
}

@media (forced-colors: active) {
  .bar { forced-color-adjust: none; outline: 1px solid CanvasText }
  .now { outline: 2px solid Highlight; outline-offset: -2px }
}
