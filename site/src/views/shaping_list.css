.shapings { list-style: none; margin: 0; padding: 0; display: grid; gap: 4px }
li {
  display: flex; align-items: center; margin: 0; padding: .5rem .5rem .5rem .85rem;
  border-radius: 6px; background: color-mix(in srgb, var(--thread) 9%, transparent);
}
li > div { flex: 1; min-width: 0 }
h3 { margin: 0; color: var(--thread); font: 600 .95rem/1.4 var(--font-sans); overflow-wrap: anywhere }
