// The screen that stays open beside the knitting.
import ../work
import ./picture { Picture }
import ./row_card { RowCard }
import ./tallies { Tallies }

pub view KnitScreen() {
  <div class="workbench">
    <div class="stack">
      <RowCard/>
      if not work.plan.shapings.is_empty() { <Tallies/> }
    </div>
    if not work.guide.rows.is_empty() { <WorkSoFar/> }
  </div>
}

// A long piece is shown only around the needle.
const rows_in_view = 100

view WorkSoFar() {
  to = min(work.guide.rows.size, max(rows_in_view, work.rows_done + rows_in_view / 2))

  <aside class="card" aria-label="Your knitting so far">
    <Picture from={max(0, to - rows_in_view)} to={to} rows_done={work.rows_done}/>
  </aside>
}
