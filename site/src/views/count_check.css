form { display: flex; flex-flow: row wrap; align-items: center; gap: .5rem }
form label { white-space: nowrap; font-weight: 400 }
#counted { width: 4.5rem }
.halves { display: flex; flex-wrap: wrap; gap: .25rem .9rem }

.suspects { list-style: none; margin: 0; padding: 0 }
.suspects li {
  display: grid; grid-template-columns: 7.5rem 1fr 8rem; align-items: center; gap: .25rem .75rem;
  margin: 0; padding-block: .5rem; border-bottom: 1px solid var(--border);
}
h3 { margin: 0; font: 600 1.15rem/1.1 var(--font-heading) }
.slips p { display: flex; align-items: center; justify-content: space-between; gap: 0 .5rem; margin: .15rem 0 }
.slips button { flex: none }
.slip b { color: var(--thread) }
.hints { margin: 0; padding-inline-start: 1.1rem; color: var(--muted-foreground) }

@media (max-width: 40rem) {
  .suspects li { grid-template-columns: 1fr auto }
  .slips { grid-area: 2 / 1 / 3 / 3 }
}
