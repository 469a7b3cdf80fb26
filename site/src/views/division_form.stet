// The one place where a piece may be divided for the neck.
import icons { Icon }
import widgets/dialog
import ../rules/division { Division, NeckStitches }
import ../rules/needle { RowNumber, max_rows, max_stitches }
import ../rules/wording { write_division }
import ../work

pub view DivisionCard() {
  var draft: Division? = none

  fn open() {
    @draft = work.plan.division
      else Division { row: min(work.rows_done + 1, max_rows), stitches: 0 }
  }

  <section class="card stack">
    <header>
      <h2>"Dividing for the neck"</h2>
      <div class="row">
        // This stays the same button, so that the focus can come back to it from the form.
        <button on.click={open()}>
          if work.plan.division is none {
            <Icon name={icons.plus}/>"Add a division"
          } else {
            <Icon name={icons.pencil}/>"Edit the division"
          }
        </button>
        if work.plan.division is not none {
          <button
            class="ghost icon"
            aria-label="Remove the division"
            on.click={work.remove_division()}
          >
            <Icon name={icons.trash_2}/>
          </button>
        }
      </div>
    </header>
    if work.plan.division is some(division) {
      <p class="division">{write_division(division, work.plan.stitches)}</p>
    } else {
      <p class="muted">
        "For a pattern that says to join a second ball, bind off the center stitches, and work both sides at once."
      </p>
    }
    if @draft is some(division) {
      <DivisionForm draft={division} on.close={@draft = none}/>
    }
  </section>
}

// Nothing is changed until it's saved.
view DivisionForm(draft: Division, on.close) {
  var row: RowNumber? = draft.row
  var stitches: NeckStitches? = draft.stitches

  // This is none while a number is missing.
  fn entered() -> Division? { Division { ..draft, row: try @row, stitches: try @stitches } }

  fn save() {
    division = entered() else return
    if work.change_piece(it => it.plan.division = division) { on.close() }
  }

  <dialog.AlertDialog aria-label="Division" on.close={on.close()}>
    <form on.submit={save()}>
      <h2>"Divide for the neck"</h2>
      <div class="fields pairs">
        <label>"Divide in row" <input required inputmode="numeric" value={edit @row}/></label>
        <label>
          "Stitches to bind off" <input required inputmode="numeric" value={edit @stitches}/>
        </label>
      </div>
      <p class="alert read-back" role="status">
        match entered() {
          some(division) => "{write_division(division, work.plan.stitches)}"
          none => "Enter a row from 1 to {max_rows}, and from 0 to {max_stitches} stitches."
        }
      </p>
      <footer>
        <button type="button" on.click={on.close()}>"Cancel"</button>
        <button class="primary" disabled={entered() is none}>"Save"</button>
      </footer>
    </form>
  </dialog.AlertDialog>
}
