ul { margin: 0; padding-inline-start: 1.2em }

/* Where the help has to scroll, it opens at the top, with its button in view. */
footer { position: sticky; bottom: -24px; display: flex; justify-content: end; margin-bottom: -16px; padding-block: 8px 16px; background: var(--popover) }
