@import "stet/look";

@palette { color: #1f6f5c; gray: warm }

/* The office is ledger paper, and the server in the middle of it is dark in either theme. */
:root {
  --font-size: 14px;
  --font-heading: "Iowan Old Style", "Palatino Linotype", Palatino, Georgia, "Liberation Serif", serif;
  --font-digits: ui-monospace, "SF Mono", Menlo, Consolas, "DejaVu Sans Mono", monospace;
  --paper: light-dark(#f3eee2, #181614);
  --rebuild: light-dark(#2a72c8, #6db1ff);
  --check: light-dark(#0f8a72, #55d6b5);
  --backup: light-dark(#8653c9, #c19bff);
  --staff: light-dark(#c9b78d, #77694a);
  --exposed: light-dark(#c47a00, #ffb938);
  --lost: light-dark(#c9352b, #ff6a5c);
}

/* The rack's grays, for all that's drawn as part of the server: in the rack, the primer or the inspector. */
:root {
  --rack-ground: #1b1f22;
  --rack-text: #d5dadd;
  --rack-label: #aab3b9;
  --rack-faint: #99a2a8;
  --rack-sheen: #ffffff24;
}

/* The map is read by its key, so both take these shades of a sound piece from here. */
:root {
  --sound-trusted: #4f9c8a;
  --sound-stale: #3d5a56;
  --sound-exposed: #e0a434;
}

html, body { background: var(--paper) }

h1, h2 { font-family: var(--font-heading); letter-spacing: 0 }

.panel {
  display: flex;
  flex-direction: column;
  gap: 10px;
  min-width: 0;
  padding: 12px 16px;
  border: 1px solid var(--border);
  border-radius: 12px;
  background: var(--card);
}

.panel h2 { margin: 0; font-size: 1.2rem }

.job-rebuild { --job: var(--rebuild) }
.job-check { --job: var(--check) }
.job-backup { --job: var(--backup) }

@media (prefers-reduced-motion: reduce) {
  *, ::before, ::after { animation: none !important; transition: none !important }
}

/* Pieces and tape copies look the same on the map and in its key. Shape tells them apart too. */
.piece, .tape { border-radius: 2px }
.piece-sound { background: var(--sound, var(--sound-trusted)); transition: background-color 500ms }
.piece-unused { background: radial-gradient(circle, #ffffff26 1px, transparent 1.5px) }
.piece-blank { box-shadow: inset 0 0 0 1px var(--rebuild) }
.piece-missing { background: repeating-linear-gradient(135deg, #b5463c 0 1.5px, transparent 1.5px 5px) }
.piece-bad_spot { background: radial-gradient(circle, #000 2.5px, var(--lost) 3.2px) }
.tape { margin-block: 6px; background: #ffffff12 }
.tape-current { background: var(--backup) }
.tape-outdated { background: linear-gradient(transparent 55%, var(--backup) 0); box-shadow: inset 0 0 0 1px #c19bff80 }

/* So do the files' names. Only one that's lost for good is struck out. */
.name-at_risk { --name-color: var(--exposed) }
.name-on_tape { --name-color: #000; padding-inline: 3px; border-radius: 3px; background: var(--backup) }
.name-gone { --name-color: var(--lost); text-decoration: line-through }

dialog.broad { width: min(760px, 100vw - 20px); max-width: none }
dialog.broad h2 { margin: 0; font-size: 1.7rem }

/* Where a dialog has to scroll, this keeps its buttons in view. A sticky box stops short of the
   look's 24px of padding, where the text would show under it. So it goes that much lower, to the
   dialog's edge, and brings some padding of its own. */
.sticky-footer { --own-padding: 16px; position: sticky; bottom: -24px; padding-bottom: var(--own-padding); background: var(--popover) }

/* That padding needn't lengthen the dialog. A form's footer is left as the look spaces it. */
:not(form) > .sticky-footer { margin-bottom: calc(-1 * var(--own-padding)); padding-top: 8px }

/* A contrast theme drops backgrounds and shadows, so whatever tells by its color keeps its own. */
@media (forced-colors: active) {
  .dark, .badge, dd:is(.warning, .danger) { forced-color-adjust: none }
}
