ul, ol { list-style: none; margin: 0; padding: 0 }
ul { display: grid; gap: .9rem }
ul > li { display: grid; grid-template-columns: 1fr auto; align-items: baseline; gap: .25rem 1rem; margin: 0 }
h3 { margin: 0; color: var(--thread); font: 600 .95rem/1.3 var(--font-sans); overflow-wrap: anywhere }
.tally { margin: 0; color: var(--muted-foreground); font-size: .85rem }
.tally strong { color: var(--foreground) }

ol { grid-column: span 2; display: flex; flex-wrap: wrap; gap: 4px }
.bead {
  display: grid; place-items: center; min-width: 1.7rem; height: 1.7rem; margin: 0;
  border: 1.5px solid color-mix(in srgb, var(--thread) 40%, transparent); border-radius: 1rem;
  color: var(--thread); font-size: .75rem; font-weight: 600;
}
.bead.done { background: var(--thread); color: var(--card) }
.bead.current { border-color: var(--thread); box-shadow: 0 0 0 2.5px color-mix(in srgb, var(--thread) 35%, transparent) }
