.banner {
  display: flex;
  align-items: center;
  gap: 10px;
  min-height: 44px;
  padding: 4px 14px;
  border: 1px solid var(--border);
  border-radius: 10px;
  outline: none;
  background: var(--card);
}

.banner > :global(svg) { flex: none; color: var(--primary-text) }
.urgent { border-color: var(--lost); background: var(--destructive-soft) }
.urgent > :global(svg) { color: var(--lost) }
p { margin: 0; line-height: 1.3 }
button { flex: none }
.muted { flex: none; margin-inline-start: auto }
