.alarm-strip {
  display: none;
  position: fixed;
  z-index: 10;
  inset: auto 0 0;
  align-items: center;
  gap: 8px;
  max-width: 100vw;
  padding: 5px 10px;
  border-top: 1px solid var(--lost);
  background: linear-gradient(var(--destructive-soft) 0 0) var(--card);
}

.alarm-strip > :global(svg) { flex: none; color: var(--lost) }

/* The page keeps room at its foot for three of these lines. */
p { display: -webkit-box; -webkit-box-orient: vertical; -webkit-line-clamp: 3; overflow: hidden; margin: 0; font-size: 0.93rem; font-weight: 600; line-height: 1.25 }

/* A phone on its side has the clock at the top of the page, and an upright one has it under this. */
@media (max-height: 500px) {
  .alarm-strip { display: flex }
}

@media (max-width: 700px) {
  .alarm-strip { display: flex; position: absolute; bottom: 100% }
}
