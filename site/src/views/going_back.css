.going-back { display: grid; grid-template-columns: minmax(0, 1fr); gap: 16px }
.moment { white-space: nowrap; font-variant-numeric: tabular-nums }
.picker { display: grid; grid-template-columns: auto minmax(0, 1fr) auto; align-items: center; gap: 0 8px }
.picker :global(input) { width: 100%; min-width: 0; max-width: none }
.ends { display: flex; grid-column: 2; justify-content: space-between; font-size: 0.82rem }
p { margin: 0 }
footer { display: flex; justify-content: end; gap: 8px; margin: 0 }

/* Both sentences get the same room, so that the slider holds still under the pointer. */
.outcome { box-sizing: content-box; min-height: 2lh }

@media (max-width: 700px) {
  .moment { display: block }
  .outcome { min-height: 4lh }
  .going-back > :global(.tally > div) { min-width: 0; padding-inline: 7px }
}
