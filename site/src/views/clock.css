.clock { display: flex; flex-wrap: wrap; align-items: center; gap: 8px }
.time { display: flex; align-items: center; gap: 8px; margin: 0 8px 0 0; font-size: 1.15rem }
.time b { font-family: var(--font-digits) }
.run { width: 6.5em }
