.post-mortem { display: grid; gap: 16px }
h2 { outline: none }
h3 { margin: 0 0 6px; font-size: 1.07rem }
p { margin: 0 }
.verdict { color: var(--foreground) }

/* Try again stays clear of the button that confirms it, where a double click would land. */
footer { display: flex; justify-content: space-between; gap: 8px; margin-top: -8px }

/* The losses are beads on a thread, and those that took the stripe past saving are filled in. */
ol { margin: 0 0 8px 5px; padding: 0; border-inline-start: 2px solid var(--border); list-style: none }
li { position: relative; margin: 0; padding: 3px 0 3px 16px }

li::before {
  content: "";
  position: absolute;
  inset: calc(0.5lh - 2px) auto auto -6px;
  box-sizing: border-box;
  width: 10px;
  height: 10px;
  border: 2px solid var(--lost);
  border-radius: 50%;
  background: var(--popover);
}

.fatal-blow::before { background: var(--lost) }

@media (forced-colors: active) {
  li::before { forced-color-adjust: none }
}
