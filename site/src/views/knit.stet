// The screen that stays open beside the knitting.
import ../rules/samples { is_example }
import ../work
import ./count_check { CountCheck }
import ./hands_free { HandsFree }
import ./picture { Picture }
import ./row_card { RowCard }
import ./tallies { Tallies }

pub view KnitScreen() {
  if is_example(work.plan) {
    <p class="welcome">
      "All of a pattern's “at the same time” instructions, merged into one row at a time. Try this example, or enter your own with New piece."
    </p>
  }
  <div class="workbench">
    <div class="stack">
      <RowCard/>
      // A count is only good for the row that it was made in.
      <CountCheck key={work.rows_done}/>
      <HandsFree/>
    </div>
    <div class="stack">
      if not work.guide.rows.is_empty() { <WorkSoFar/> }
      if work.counters is some(counters) and not counters.tallies.is_empty() {
        <Tallies tallies={counters.tallies}/>
      }
    </div>
  </div>
}

// A long piece is shown only around the needle.
const rows_in_view = 100

view WorkSoFar() {
  to = min(work.guide.rows.size, max(rows_in_view, work.rows_done + rows_in_view / 2))

  <aside class="card" aria-label="Your knitting so far">
    <Picture from={max(0, to - rows_in_view)} to={to} rows_done={work.counters?.rows_done}/>
  </aside>
}
