main {
  display: grid;
  grid-template-columns: minmax(0, 1fr);
  gap: 12px;
  max-width: 1560px;
  margin-inline: auto;
  padding: 12px 20px 32px;
}

header { display: flex; flex-wrap: wrap; align-items: center; justify-content: end; gap: 8px 12px }
hgroup { flex: auto }
.extras { display: flex; align-items: center }
h1 { margin: 0; font-size: 1.65rem; line-height: 1.15 }

/* A practice week's longer subtitle wraps, sooner than push the buttons onto a line of their own. */
hgroup p { contain: inline-size; margin: 0; color: var(--muted-foreground) }
.practice { padding: 1px 6px; border-radius: 5px; background: var(--selected); color: var(--primary-text); font-size: 0.8rem; font-weight: 600 }

.desk { display: grid; grid-template-columns: minmax(0, 4fr) minmax(0, 6fr) minmax(0, 4.4fr); gap: 12px }
.news { display: grid; grid-template: auto 1fr / minmax(0, 1fr); gap: 12px }

@media (max-width: 1540px) {
  .words { display: none }
  h1 { font-size: 1.45rem }
}

/* On a laptop, the map and all six sliders fit without scrolling. The rack and planner shrink too. */
@media (min-width: 901px) and (max-height: 900px) {
  main { gap: 8px; padding-top: 8px }
}

@media (max-width: 1240px) {
  .desk { grid-template-columns: minmax(0, 2fr) minmax(0, 3fr) }
  .news { grid-column: 1 / -1; grid-template: auto / repeat(auto-fit, minmax(min(320px, 100%), 1fr)) }
}

@media (max-width: 900px) {
  .desk { grid-template-columns: minmax(0, 1fr) }
}

/* A phone always has room at the foot for an alarm, so that one neither moves nor hides anything.
   alarm.css and clock.css give the heights, and the few pixels more are a gap above them. */
@media (max-height: 500px) {
  main { padding-bottom: calc(var(--alarm-strip-height) + 9px) }
}

@media (max-width: 700px) {
  main { padding: 12px 10px calc(var(--clock-bar-height) + var(--alarm-strip-height) + 4px) }
  header { justify-content: start; gap: 8px 0 }
  h1 { font-size: 1.4rem }
  header > :global(.tally) { order: 1 }
}

@media (forced-colors: active) {
  .practice { outline: 1px solid }
}
