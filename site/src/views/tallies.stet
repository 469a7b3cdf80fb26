// How far each shaping instruction has got.
import ../rules/counters { Tally }
import ../work
import ./threads { thread }

pub view Tallies(tallies: [Tally]) {
  <section class="card stack">
    <h2>"At the same time"</h2>
    <ul>
      for tally in tallies key tally.shaping.id { <TallyLine tally={tally}/> }
    </ul>
  </section>
}

view TallyLine(tally: Tally) {
  current = work.rows_done + 1

  <li class="thread-{thread(tally.shaping.id)}">
    <h3>{tally.shaping.name}</h3>
    <p class="tally">
      "{tally.done} of {tally.total} {tally.shaping.action.past} · "
      match tally.next_row {
        some(row) if row == current => <strong>"this row"</strong>
        some(row) => "next in row {row}"
        none => "done"
      }
    </p>
    <ol aria-label="Rows for {tally.shaping.name}">
      for row in tally.rows {
        <li class="bead" class.done={row < current} class.current={row == current}>{row}</li>
      }
    </ol>
  </li>
}
