.log { position: relative; min-height: 120px }
ol { position: absolute; inset: 8px 4px 8px 16px; margin: 0; padding: 0 8px 0 0; overflow-y: auto; list-style: none; font-size: 0.87rem; scrollbar-width: thin }
li { display: flex; align-items: baseline; gap: 10px; margin: 0; padding-block: 2px; line-height: 1.35 }
.when { flex: none; font: 0.78rem var(--font-digits); color: var(--muted-foreground) }
.bold .what { font-weight: 600 }
