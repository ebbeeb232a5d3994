.caption { position: relative; padding-inline: 4px; font-size: 0.85rem }
.caption:has(.explanation) .key { visibility: hidden }
.explanation { position: absolute; inset: 0 4px; margin: 0; color: #fff }

.key { display: flex; flex-wrap: wrap; gap: 2px 18px; margin: 0; padding: 0; list-style: none; color: #aab3b9 }
.key li { display: flex; align-items: center; gap: 6px; margin: 0 }
.key .piece { width: 9px; height: 15px }
.key .tape { width: 10px; height: 10px; margin: 0 }
.stale { --sound: #3d5a56 }
.exposed { --sound: #e0a434 }

@media (max-width: 700px) {
  .caption { grid-column: 1 / -1; margin-top: 6px }
}
