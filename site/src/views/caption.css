/* There's room for both of a disk's groups of files, so that pointing at one moves nothing. */
.caption { display: grid; align-items: center; min-height: 2lh; padding-inline: 4px; font-size: 0.85rem }
.key, .explanation { grid-area: 1 / 1 }
.caption:has(.explanation) .key { visibility: hidden }
.explanation { margin: 0; color: #fff }

.key { display: flex; flex-wrap: wrap; gap: 2px 12px; margin: 0; padding: 0; list-style: none; color: var(--rack-label) }
.key li { display: flex; align-items: center; gap: 6px; margin: 0 }
.key .piece { width: 9px; height: 15px }
.key .tape { width: 10px; height: 10px; margin: 0 }
.name { color: var(--name-color) }
.stale { --sound: var(--sound-stale) }
.exposed { --sound: var(--sound-exposed) }

@media (max-width: 1120px) {
  .caption { min-height: 3lh }
}

@media (max-width: 860px) {
  .caption { min-height: 4lh }
}

@media (max-width: 700px) {
  .caption { grid-column: 1 / -1; align-items: start; margin-top: 6px }
}

@media (max-width: 500px) {
  .caption { min-height: 6lh }
}
