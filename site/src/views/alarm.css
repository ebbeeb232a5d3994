/* The page keeps this height free at its foot. A line is a little over 1rem, hence the one extra. */
:global(:root) {
  --alarm-lines: 3;
  --alarm-padding: 5px;
  --alarm-border: 1px;
  --alarm-strip-height: calc((var(--alarm-lines) + 1) * 1rem + 2 * var(--alarm-padding) + var(--alarm-border));
}

.alarm-strip {
  display: none;
  position: fixed;
  z-index: 10;
  inset: auto 0 0;
  align-items: center;
  gap: 8px;
  max-width: 100vw;
  padding: var(--alarm-padding) 10px;
  border-top: var(--alarm-border) solid var(--lost);
  background: linear-gradient(var(--destructive-soft) 0 0) var(--card);
}

.alarm-strip > :global(svg) { flex: none; color: var(--lost) }

p { display: -webkit-box; -webkit-box-orient: vertical; -webkit-line-clamp: var(--alarm-lines); overflow: hidden; margin: 0; font-size: 0.93rem; font-weight: 600; line-height: 1.25 }

/* A phone on its side has the clock at the top of the page, and an upright one has it under this. */
@media (max-height: 500px) {
  .alarm-strip { display: flex }
}

@media (max-width: 700px) {
  .alarm-strip { display: flex; position: absolute; bottom: 100% }
}
