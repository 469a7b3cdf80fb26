h2 { font-size: 2.4rem; line-height: 1.05 }
h2 small { font-size: 1.1rem; font-weight: 400; color: var(--muted-foreground); letter-spacing: 0 }

.moves { display: flex; gap: .5rem }
.moves button { min-height: 3rem; padding-inline: 1rem; font-size: 1rem }
.moves .primary { padding-inline: 1.75rem }

.needle { display: flex; flex-wrap: wrap; align-items: center; gap: .5rem 1.5rem }
.counts { display: flex; gap: 1.25rem; margin: 0 }
.counts dt { font-size: .8rem; font-weight: 400; color: var(--muted-foreground) }
.counts dd { margin: 0; font: 600 1.9rem/1.1 var(--font-heading) }

.half { border-top: 1px solid var(--border); padding-top: .6rem }
.half header { display: flex; flex-wrap: wrap; align-items: end; justify-content: space-between; gap: .25rem 1rem; margin-bottom: .4rem }
.half h3 { margin: 0; font: 600 1.3rem/1.3 var(--font-heading) }

.make-up { display: flex; flex-wrap: wrap; justify-content: space-between; gap: .25rem 1rem }
.ending { font: 1.25rem/1.45 var(--font-heading) }

@media (max-width: 40rem) {
  /* The buttons stay under a thumb, however long the row is. */
  .moves {
    position: fixed; inset: auto 0 0; z-index: 2; padding: .6rem .75rem;
    background: var(--card); border-top: 1px solid var(--border);
  }
  .moves .primary { flex: 1 }
}
