@import "stet/look";

@palette { color: #9c3d32; gray: warm }

:root {
  --radius: 10px;
  --font-size: 15px;
  --font-heading: "Iowan Old Style", Charter, "Palatino Linotype", Palatino, Cambria, serif;
  --paper: light-dark(#f7f2e9, #171412);
}

html, body { background: var(--paper) }
h1, h2 { font-family: var(--font-heading) }
h2 { font-size: 1.3rem }

/* Each shaping instruction has one of six colors, and plain stitches have thread-0. */
.thread-0 { --thread: light-dark(#a39a8c, #8a8276) }
.thread-1 { --thread: light-dark(#8a5a00, #e5b455) }
.thread-2 { --thread: light-dark(#b23a48, #f5929c) }
.thread-3 { --thread: light-dark(#2a62ab, #8fbaf5) }
.thread-4 { --thread: light-dark(#7d479e, #cfa3ec) }
.thread-5 { --thread: light-dark(#0c7070, #62cfc9) }
.thread-6 { --thread: light-dark(#536e14, #b0cf68) }

.page { max-width: 78rem; margin-inline: auto; padding: 0 1.5rem 3rem }
.masthead { display: flex; flex-wrap: wrap; align-items: center; gap: .5rem 2rem; padding-block: 1rem }
.masthead h1 { display: flex; align-items: center; gap: .5rem; margin: 0; font-size: 1.4rem; white-space: nowrap }
.masthead h1 svg { color: var(--primary-text) }
.pieces { flex: 1 1 14rem; display: flex; justify-content: end; gap: .5rem; min-width: 0 }
.pieces > button { background: var(--card); border: 1px solid var(--border) }
.piece-menu { flex: 0 1 auto; min-width: 0 }
.piece-menu span { overflow: hidden; text-overflow: ellipsis; white-space: nowrap }
.welcome { margin-block: -.25rem .85rem; color: var(--muted-foreground) }

/* The words are on the left, and the picture stays in view on the right. */
.workbench { display: grid; grid-template-columns: minmax(0, 7fr) minmax(0, 5fr); gap: 1rem; align-items: start }
.workbench > aside { position: sticky; top: 1rem }

[role=tabpanel] { padding: 0 }
.card > header { margin: 0; display: flex; flex-wrap: wrap; gap: .5rem 1rem; justify-content: space-between; align-items: center }

.fields { display: grid; grid-template-columns: repeat(3, minmax(0, 1fr)); gap: 1rem; align-items: start }
.fields.pairs { grid-template-columns: repeat(2, minmax(0, 1fr)) }
.fields .double { grid-column: span 2 }

button[aria-pressed=true] { background: color-mix(in srgb, var(--yarn) 45%, var(--card)) }

.rod { fill: #c49a62; stroke: #94703f; stroke-width: .8 }
.loops { fill: none; stroke: color-mix(in srgb, var(--yarn) 62%, black); stroke-width: 6; stroke-linecap: round }

.glossary { display: flex; flex-wrap: wrap; gap: .15rem 1.1rem; margin: 0; font-size: .82rem }
.glossary dt { display: inline; font-weight: 600; color: var(--foreground) }
.glossary dd { display: inline; margin-inline-start: .35rem; color: var(--muted-foreground) }

.all-rows h2, .tag, .slip { overflow-wrap: anywhere }
.all-rows td.written { white-space: normal; font: 1.1rem/1.35 var(--font-heading) }
.all-rows button, .continued { white-space: nowrap }
.half-name { font: 600 .9rem var(--font-sans) }
.all-rows tr:has([aria-current], .current) { --row-background: color-mix(in srgb, var(--yarn) 26%, var(--card)) }
.all-rows tr:has(.knitted) :is(td, button) { color: var(--muted-foreground) }

@media print {
  html, body { background: none }
  .masthead, .screen-only { display: none }
  .page, .all-rows { padding: 0; border: 0 }
}

@media (max-width: 60rem) {
  .workbench { grid-template-columns: minmax(0, 1fr) }
  .workbench > aside { position: static }
}

@media (max-width: 40rem) {
  .page { padding: 0 .75rem 6rem }
  .masthead { row-gap: .6rem; padding-block: .75rem }
  .piece-menu { flex: 1; justify-content: space-between }
  .fields { grid-template-columns: repeat(2, minmax(0, 1fr)) }
  .fields.pairs { grid-template-columns: minmax(0, 1fr) }
  .all-rows td.written { flex-basis: 100% }
  .toasts { --toasts-inset: auto .75rem 5rem auto }
}
