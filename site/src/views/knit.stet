// The screen that stays open beside the knitting.
import ../work
import ./row_card { RowCard }
import ./tallies { Tallies }

pub view KnitScreen() {
  <div class="workbench">
    <div class="stack">
      <RowCard/>
      if not work.plan.shapings.is_empty() { <Tallies/> }
    </div>
  </div>
}
