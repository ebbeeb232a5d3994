.report { --chart-height: 100px; display: grid; gap: 18px }
p { margin: 0; color: var(--muted-foreground) }
ul { display: grid; gap: 12px; margin: 0; padding: 0; list-style: none }
li { display: flex; align-items: center; gap: 14px; margin: 0 }
li > :global(svg) { flex: none; width: 34px; height: 34px; stroke-width: 1.3; color: var(--input) }
.met > :global(svg) { fill: #ffc14d; color: #b97800; animation: earn 500ms backwards }
.met:nth-child(2) > :global(svg) { animation-delay: 200ms }
.met:nth-child(3) > :global(svg) { animation-delay: 400ms }
.lost-file { white-space: nowrap }
footer { display: flex; flex-wrap: wrap; justify-content: end; gap: 8px; margin-top: -8px }

@media (max-width: 700px) {
  footer { display: grid; grid-template-columns: auto auto; justify-content: stretch }
  footer button { padding-inline: 6px }
}

@keyframes earn { from { scale: 0.2; rotate: -70deg } }
