.files { gap: 4px }
header { display: flex; flex-wrap: wrap; align-items: center; justify-content: space-between; gap: 0 12px }

/* The list scrolls inside whatever height its neighbors have, so the page holds still. */
.listing { position: relative; flex: 1; min-height: 280px; margin: 0; padding: 0 }
.rows { --background: var(--card); position: absolute; inset: 0; max-height: 100% }

/* Where the columns are short of room, a heading or a cell takes two lines, which fit in a row. */
.rows :global(:is(td, th)) { height: 34px; padding: 0 6px; line-height: 1.15; white-space: normal }
.fatal { font: 0.85rem var(--font-digits); word-spacing: -0.4ch; white-space: nowrap }
.file-name { white-space: normal; text-align: start }

/* The boxes' headings wrap, and leave what room there is to the names. */
.rows :global(th:nth-child(n + 5)) { width: 62px }

@media (max-width: 1440px) {
  .rows :global(:is(td, th)) { padding-inline: 4px }
}

@media (max-width: 700px) {
  .rows { inset-inline: -12px }
  .rows :global(:is(td, th)) { padding-inline: 3px; font-size: 0.8rem }
  .rows :global(:is(td, th):nth-child(3)) { display: none }
  .rows :global(.badge) { padding: 2px 4px; font-size: 0.75rem; line-height: 1.15; white-space: normal }
}
