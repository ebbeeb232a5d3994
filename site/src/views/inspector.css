.inspector, .stripe { display: grid; grid-template-columns: minmax(0, 1fr); gap: 12px; margin: 0; padding: 0 }
header { display: flex; flex-wrap: wrap; align-items: center; gap: 2px 12px }
header p { flex-basis: 100% }
p { margin: 0 }
footer { display: flex; justify-content: end; gap: 8px }

.cards {
  --sound: #2f7566;
  display: flex;
  flex-wrap: wrap;
  justify-content: center;
  gap: 12px;
  margin: 0;
  padding: 14px;
  border-radius: 10px;
  background: var(--rack-ground);
  color: var(--rack-text);
  list-style: none;
}

.cards li { display: grid; gap: 4px; width: 84px; margin: 0; text-align: center }
.cards small { line-height: 1.3; color: var(--rack-label) }
.piece { display: grid; place-content: center; height: 52px; border-radius: 5px; font: 1.3rem var(--font-digits); color: #fff }
.piece-bad_spot { background: #c9352b }

.working {
  min-height: 5.9em;
  margin: 0;
  padding: 8px 14px;
  border-inline-start: 3px double var(--lost);
  background: var(--paper);
  font: 1.1rem/1.6 var(--font-heading);
  list-style: none;
}

.working li { margin: 0 }

/* A tab's tone brings its own ground, since the chosen tab is filled with the theme's highlight. */
@media (forced-colors: active) {
  .warning, .danger { forced-color-adjust: none; padding-inline: 3px; border-radius: 3px; background: var(--popover) }
}
