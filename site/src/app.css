.page { max-width: 1560px; margin: 0 auto; padding: 0 16px 24px }

header { display: flex; flex-wrap: wrap; align-items: center; gap: 2px 20px; min-height: 60px }
h1 { font-size: 1.6rem; color: var(--ours-dark) }
.year { color: var(--muted-foreground) }
.fortune { display: flex; align-items: center; gap: 14px; margin-left: auto; font-size: 1.05rem }
.fortune strong { font: 700 1.6rem var(--font-heading); color: var(--ours) }
nav { display: flex; margin-left: auto }
.fortune + nav { margin-left: 0 }

/* Were the map's row `auto`, the records' row would be made as high as the whole panel. */
main {
  display: grid;
  grid-template: "map season" min-content "records season" 1fr / minmax(0, 1fr) 400px;
  gap: 12px 16px;
}
.map { grid-area: map; position: relative; overflow: hidden; border-radius: 14px; box-shadow: 0 1px 4px #0003 }
.records { grid-area: records; align-self: start; padding: 0 14px 6px; background: var(--paper); border: 1px solid var(--line); border-radius: 14px }
.season { grid-area: season; position: sticky; top: 12px; height: calc(100dvh - 72px); max-height: 900px }

@media (max-width: 900px) {
  .page { padding-inline: 8px }
  header { gap: 0 12px; padding-block: 6px }
  h1 { flex: 1 0 auto; font-size: 1.2rem }
  nav button { padding-inline: 6px }
  .fortune { order: 2; justify-content: space-between; width: 100% }
  .year { order: 1; width: 100%; font-size: 0.875rem }
  main { grid-template: "map" "season" "records" / minmax(0, 1fr) }
  .season { position: static; height: auto; max-height: none }
}
