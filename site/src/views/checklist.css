.step-headings { display: flex; justify-content: space-between; margin-bottom: .25rem; font-size: .8rem; color: var(--muted-foreground) }
.steps { list-style: none; margin: 0; padding: 0; display: grid; gap: 3px }
.steps li { margin: 0; border-radius: 6px; background: color-mix(in srgb, var(--thread) 11%, transparent) }
.steps .repeat { --thread: var(--yarn); background: color-mix(in srgb, var(--yarn) 26%, transparent) }
.step { display: flex; align-items: center; gap: .75rem; padding: .4rem .75rem; width: auto; cursor: pointer; font-weight: 400 }
.step input { margin: 0 }
.step:has(:checked) strong { color: var(--muted-foreground); text-decoration: line-through 1px }
.words { flex: 1; display: flex; flex-wrap: wrap; align-items: baseline; gap: 0 .75rem }
.words strong { font: 500 1.35rem/1.3 var(--font-heading) }
.tag { color: var(--thread); font-size: .85rem; font-weight: 600 }
.made { color: var(--muted-foreground); font-variant-numeric: tabular-nums }
