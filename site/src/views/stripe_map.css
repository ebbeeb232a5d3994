.map { display: flex; gap: 5px; overflow-x: auto; padding-inline: 4px 40px; scrollbar-width: thin }
.file { position: relative; display: flex; flex-basis: 0; padding-top: calc(var(--names-height) + var(--row-gap)) }

.name {
  position: absolute;
  top: calc(var(--names-height) - 13px);
  left: calc(50% - 2px);
  rotate: -42deg;
  transform-origin: 0 50%;
  font-size: 11px;
  line-height: 14px;
  white-space: nowrap;
  color: var(--name-color, var(--rack-faint));
}

.column {
  display: grid;
  flex: 1;
  place-items: stretch;
  grid-template-columns: minmax(0, 1fr);
  grid-template-rows: repeat(10, var(--row-height)) 18px;
  gap: var(--row-gap);
  width: 9px;
  min-width: 0;
  min-height: 0;
  padding: 0 1px;
  border-radius: 3px;
  cursor: pointer;
  --sound: var(--sound-stale);
}

.trusted { --sound: var(--sound-trusted) }
.just-read { --sound: #c4fff0 }
.exposed { --sound: #a97a26 }
.exposed.trusted { --sound: var(--sound-exposed) }
.unreadable, .unreadable.trusted { --sound: #7c322c }
.doomed, .doomed.trusted { --sound: var(--lost); --exposed: var(--lost) }
.pointed { background: var(--rack-sheen) }

.protection {
  display: grid;
  place-content: center;
  border-radius: 2px;
  font: 11px var(--font-digits);
  color: #8d979d;
}

.exposed .protection { background: var(--exposed); color: #000; font-weight: 700 }
.unreadable .protection { background: var(--lost); color: #000; font-weight: 700 }

.heads { position: relative }

.head {
  position: absolute;
  left: calc(50% - 9px);
  display: grid;
  place-content: center;
  width: 18px;
  height: 18px;
  border-radius: 2px 50% 50%;
  rotate: 45deg;
  background: var(--job);
  color: #000;
  font-size: 11px;
}

.head > :global(svg) { width: 12px; height: 12px; rotate: -45deg }

@media (min-width: 901px) and (max-height: 900px) {
  .tape { margin-block: 4px }
}

@media (min-width: 701px) and (max-width: 1240px) {
  .map { gap: 3px }
  .column { width: 7px; padding-inline: 0.5px }
}

@media (max-width: 700px) {
  .column { width: 11px }
}

/* A contrast theme gives every button a border, which would crowd out the pieces. */
@media (forced-colors: active) {
  .column { border: 0 }
}
