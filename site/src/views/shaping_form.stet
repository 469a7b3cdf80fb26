// The dialog for one shaping instruction. Nothing is changed until it's saved.
import widgets/dialog
import ../rules/needle { RowNumber, StitchCount, max_rows, max_stitches }
import ../rules/shaping { Action, Edges, Shaping, rows_of }
import ../rules/wording { write_rows, write_shaping }
import ../work

pub view ShapingForm(draft: Shaping, on.close) {
  var is_new = not work.plan.shapings.has(draft)
  var name = draft.name
  var kind = draft.action
  var edges = draft.edges
  var stitches: StitchCount? = draft.stitches
  var first_row: RowNumber? = draft.first_row
  var interval: RowNumber? = draft.interval
  var times: RowNumber? = draft.times

  // This is none while a number is missing.
  fn entered() -> Shaping? {
    // Another tab may have used the draft's id since the form was opened.
    id = if @is_new { work.plan.unused_id() } else { draft.id }
    Shaping {
      id,
      name: if @name.is_blank() { "Shaping {id}" } else { @name.trim() },
      action: @kind,
      edges: @edges,
      stitches: try @stitches,
      first_row: try @first_row,
      interval: try @interval,
      times: try @times,
    }
  }

  fn save() {
    shaping = entered() else return
    if not fits(shaping) { return }
    if work.change_piece(it => it.plan.put(shaping)) { on.close() }
  }

  <dialog.AlertDialog aria-label="Shaping instruction" on.close={on.close()}>
    <form on.submit={save()}>
      <h2>"Shaping instruction"</h2>
      <div class="fields">
        <label class="double">
          "Name" <input maxlength="40" placeholder="Armhole" value={edit @name}/>
        </label>
        <label>
          "What to do"
          <select value={edit @kind}>
            for choice in Action.all { <option value={choice.name}>{choice.label}</option> }
          </select>
        </label>
        <label>
          "Stitches" <input required inputmode="numeric" value={edit @stitches}/>
        </label>
        <label class="double">
          "Where"
          <select aria-label="Where" value={edit @edges}>
            for choice in Edges.all { <option value={choice.name}>{place(choice)}</option> }
          </select>
          if work.plan.division is not none {
            <small>"The first three choices are the outer edges."</small>
          }
        </label>
        <label>"First in row" <input required inputmode="numeric" value={edit @first_row}/></label>
        <label>"Every … rows" <input required inputmode="numeric" value={edit @interval}/></label>
        <label>"Times in all" <input required inputmode="numeric" value={edit @times}/></label>
      </div>
      <ReadBack shaping={entered()}/>
      <footer>
        <button type="button" on.click={on.close()}>"Cancel"</button>
        <button class="primary" disabled={not (entered().map(it => fits(it)) else false)}>
          "Save"
        </button>
      </footer>
    </form>
  </dialog.AlertDialog>
}

table place(edges: Edges) -> Str {
  :right      => "Right edge (start of RS rows)"
  :left       => "Left edge (end of RS rows)"
  :both       => "Each edge"
  :right_neck => "Right half's neck edge"
  :left_neck  => "Left half's neck edge"
  :both_necks => "Each neck edge"
}

fn fits(shaping: Shaping) -> Bool {
  shaping.changes(work.plan.first_side).all(change => change.row <= max_rows)
}

// Says what was entered in a pattern's words, so that the two can be compared.
view ReadBack(shaping: Shaping?) {
  <p class="alert read-back" role="status">
    match shaping {
      none => "Each box needs a whole number, from 1 up to {max_rows} rows or {max_stitches} stitches."
      some(entered)
        if not fits(entered) => "That runs past row {max_rows}, which is this guide's limit."
      some(
        entered
      ) => "{write_shaping(entered)} You'll work it in {write_rows(rows_of(entered.changes(work.plan.first_side)))}."
    }
  </p>
}
