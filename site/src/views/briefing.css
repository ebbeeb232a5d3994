form { display: grid; gap: 16px; max-width: none }
p { margin: 0 }
.story { font-size: 1.07rem; color: var(--foreground) }

fieldset { display: grid; grid-template-columns: repeat(auto-fit, minmax(190px, 1fr)); gap: 8px 16px }

.choice {
  display: flex;
  align-items: start;
  gap: 8px;
  padding: 10px;
  border: 1px solid var(--border);
  border-radius: 8px;
  cursor: pointer;
}

.choice:has(:checked) { border-color: var(--primary); background: var(--selected) }
.choice input { flex: none; margin-top: 2px }
.choice small { display: block }

footer { display: flex; flex-wrap: wrap; align-items: center; gap: 8px; margin: 0 }
footer p { flex-basis: 100% }
.number-field { display: flex; flex: none; align-items: center; gap: 8px; white-space: nowrap }
.number-field input { flex: none; width: 5em }
.shuffle { margin-inline-end: auto }
footer .primary { flex-grow: 1 }

/* A larger window has room for the whole briefing, so its footer is a plain one. */
@media (width > 700px) and (height > 620px) {
  footer.sticky-footer { position: static; padding-bottom: 0; background: none }
  footer .primary { flex-grow: 0 }
}
