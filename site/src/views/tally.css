.tally { display: flex; gap: 0; margin: 0 }
.tally div { min-width: 6.5em; padding-inline: 10px; border-inline-start: 1px solid light-dark(#d5ccb6, #39342c) }
dt { font-size: 0.82rem; color: var(--muted-foreground) }
dd { margin: 0; font: 700 1.45rem/1.1 var(--font-digits) }
small { font: 0.87rem var(--font-sans); color: var(--muted-foreground) }
.tally div:last-child { min-width: 8.4em }
