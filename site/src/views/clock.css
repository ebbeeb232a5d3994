.clock { display: flex; flex-wrap: wrap; align-items: center; gap: 8px }
.time { display: flex; align-items: center; gap: 8px; justify-content: end; width: 11.5em; margin: 0 4px 0 0; font-size: 1.15rem; white-space: nowrap }
.time b { font-family: var(--font-digits) }
.run { width: 6.5em }

/* The page keeps this height free for the bar below. The look makes a button 44px tall for a finger. */
:global(:root) {
  --clock-padding: 8px;
  --clock-border: 1px;
  --clock-bar-height: calc(44px + 2 * var(--clock-padding) + var(--clock-border));
}

/* A phone shows one panel at a time, so the clock stays within reach at the bottom. */
@media (max-width: 700px) {
  .clock {
    position: fixed;
    z-index: 10;
    inset: auto 0 0;
    flex-wrap: nowrap;
    padding: var(--clock-padding) 10px;
    border-top: var(--clock-border) solid var(--border);
    background: var(--card);
  }

  .time { flex: 1; justify-content: start; width: 0; margin: 0; font-size: 0.95rem; line-height: 1.2; white-space: normal }
  .time b { display: block }
}

@media (max-width: 420px) {
  .clock { gap: 6px }
  .time > :global(svg) { display: none }
  .run { width: 5.6em; padding-inline: 0 }
  .segmented button { padding-inline: 8px }
}
