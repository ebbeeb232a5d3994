main {
  display: grid;
  grid-template-columns: minmax(0, 1fr);
  gap: 12px;
  max-width: 1560px;
  margin-inline: auto;
  padding: 12px 20px 32px;
}

header { display: flex; flex-wrap: wrap; justify-content: space-between; align-items: center; gap: 8px 16px }
h1 { margin: 0; font-size: 1.65rem; line-height: 1.15 }
hgroup p { margin: 0; color: var(--muted-foreground) }

.desk { display: grid; grid-template-columns: minmax(0, 4fr) minmax(0, 6fr) minmax(0, 4.4fr); gap: 12px }
.news { display: grid; grid-template: auto 1fr / minmax(0, 1fr); gap: 12px }

@media (max-width: 1240px) {
  .desk { grid-template-columns: minmax(0, 2fr) minmax(0, 3fr) }
  .news { grid-column: 1 / -1; grid-template: auto / repeat(auto-fit, minmax(min(320px, 100%), 1fr)) }
}

@media (max-width: 900px) {
  .desk { grid-template-columns: minmax(0, 1fr) }
}

@media (max-width: 700px) {
  main { padding-inline: 10px }
}
