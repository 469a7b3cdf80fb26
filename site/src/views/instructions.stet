// The screen where a pattern's instructions are entered. The picture follows each change.
import ../rules/needle { Side }
import ../rules/basket { Yarn }
import ../rules/wording { write_count, write_snag }
import ../work
import ./backup { Backup }
import ./division_form { DivisionCard }
import ./pattern_form { PatternForm }
import ./picture { Picture }
import ./shaping_list { ShapingList }

pub view InstructionsScreen() {
  <div class="workbench">
    <div class="stack">
      if work.rows_done > 0 {
        <p class="alert warning">
          "You've knitted {work.rows_done.with_noun("row", "rows")}. A change here can alter what the guide says about them, too."
        </p>
      }
      <Start/>
      <ShapingList/>
      <DivisionCard/>
      <PatternForm/>
      <Backup/>
    </div>
    <Preview/>
  </div>
}

view Start() {
  <section class="card stack">
    <h2>"To begin with"</h2>
    <div class="fields">
      <label class="double">
        "Name of the piece"
        <input
          id="piece-name"
          placeholder="Left front"
          maxlength="60"
          value={work.piece.name}
          on.input={work.change_piece(it => it.name = copy value)}
        />
      </label>
      <label>
        "Yarn color"
        <select value={work.piece.yarn} on.change={work.change_piece(it => it.yarn = value)}>
          for yarn in Yarn.all { <option value={yarn.name}>{yarn.label}</option> }
        </select>
      </label>
      <label>
        "Starting stitches"
        <input
          inputmode="numeric"
          value={work.plan.stitches}
          on.change={work.change_piece(it => it.plan.stitches = value)}
        />
      </label>
      <label>
        "Rows, at least"
        <input
          inputmode="numeric"
          value={work.plan.rows}
          on.change={work.change_piece(it => it.plan.rows = value)}
        />
      </label>
      <label>
        "Row 1 is on the"
        <select
          value={work.plan.first_side}
          on.change={work.change_piece(it => it.plan.first_side = value)}
        >
          for side in Side.all { <option value={side.name}>{side.label}</option> }
        </select>
      </label>
    </div>
  </section>
}

view Preview() {
  (rows, left) = (work.guide.rows.size, work.guide.end().count())

  <aside class="card stack" aria-label="Preview">
    if write_snag(work.guide) is some(snag) {
      <p class="alert danger outcome">{snag}</p>
    } else {
      <h2 class="outcome">
        "{rows.with_noun("row", "rows")}, from {write_count(work.plan.stitches)} to {left}"
      </h2>
    }
    if rows > 0 { <div><Picture from={0} to={rows}/></div> }
  </aside>
}
