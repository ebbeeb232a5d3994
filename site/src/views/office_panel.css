.panel { gap: 6px }
header { display: flex; flex-wrap: wrap; align-items: center; justify-content: space-between; gap: 4px 8px }
p { margin: 0 }
.remark { font: italic 1.05rem/1.4 var(--font-heading) }
.remark small { font: 0.8rem var(--font-sans); color: var(--muted-foreground); white-space: nowrap }
