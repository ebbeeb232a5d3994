.primer { display: grid; grid-template-columns: repeat(auto-fit, minmax(190px, 1fr)); gap: 16px }
.picture { display: flex; justify-content: center; gap: 6px; padding: 14px; border-radius: 8px; background: var(--rack-ground) }
.piece { width: 20px; height: 28px }
h3 { margin: 8px 0 2px; font-size: 1rem }
p { margin: 0; color: var(--muted-foreground) }
