.hands-free { display: flex; flex-wrap: wrap; align-items: center; gap: 1rem; padding-inline: .5rem; font-size: .85rem }
label { margin-inline-end: auto }
