// Every row written out, to read ahead, to print, or to pick up the knitting partway.
import fields
import icons { Icon }
import extra/data_table
import ../rules/lines { names, write_row }
import ../rules/needle { max_rows }
import ../rules/wording { write_count, write_snag }
import ../work

data WrittenRow { number: Int, side: Text, words: Text, shaping: Text, stitches: Int }
WrittenRow is fields.Fields

fn written_row(number: Int) -> WrittenRow {
  row = work.guide.rows[number - 1]
  WrittenRow {
    number,
    side: row.side.short,
    words: write_row(row.sections[0], work.plan),
    shaping: names(row.changes, work.plan),
    stitches: row.after.count(),
  }
}

pub view AllRowsScreen(on.choose: Int) {
  live rows = List.filled_by(work.guide.rows.size, index => written_row(index + 1))
  live columns = [
    data_table.column("number", "Row", sortable: false),
    data_table.column("words", "Work", sortable: false, cell_class: "written"),
    data_table.column("shaping", "Shaping", sortable: false),
    data_table.column("stitches", "Stitches after", sortable: false, numeric: true),
  ]
  live sheet = data_table.table(@rows, row => "{row.number}", @columns, query: data_table.Query {
    page_size: max_rows,
  })

  <div class="card stack all-rows">
    <header>
      <hgroup>
        <h2>{work.piece.title()}</h2>
        <p>
          "Begin with {write_count(work.plan.stitches)}. "
          <span class="screen-only">"Choose a row to knit from there."</span>
        </p>
      </hgroup>
      <button class="screen-only" on.click={Window.print()}>
        <Icon name={icons.printer}/>"Print"
      </button>
    </header>
    if write_snag(work.guide) is some(snag) { <p class="alert danger">{snag}</p> }
    <data_table.Table table={@sheet} label="Rows" empty="There are no rows yet.">
      view cell(row, field) {
        if field == "number" {
          <button
            class="link"
            class.knitted={row.number <= work.rows_done}
            aria-current={if row.number == work.rows_done + 1 { "step" }}
            aria-label="Knit from row {row.number}"
            on.click={on.choose(row.number)}
          >
            "Row {row.number} ({row.side})"
          </button>
        } else {
          "{@sheet.cell_text(row, field)}"
        }
      }
    </data_table.Table>
  </div>
}
