// Every row written out, to read ahead, to print, or to pick up the knitting partway.
import fields
import icons { Icon }
import extra/data_table
import ../rules/lines { names, write_row }
import ../rules/needle { max_rows }
import ../rules/wording { write_count, write_snag }
import ../work

// Each half has a line of its own, and `turn` is 1 for the second.
data WrittenRow {
  number: Int,
  turn: Int,
  side: Text,
  half: Text,
  words: Text,
  shaping: Text,
  stitches: Int,
}

WrittenRow is fields.Fields

fn written_rows() -> List<WrittenRow> {
  var written = List<WrittenRow>()
  for index, row in work.guide.rows {
    for turn, section in row.sections {
      written.push(WrittenRow {
        number: index + 1,
        turn,
        side: row.side.short,
        half: if section.part == :whole { "" } else { section.part.label },
        words: write_row(section, work.plan),
        shaping: names(section.row.changes, work.plan),
        stitches: section.row.after.count(),
      })
    }
  }

  written
}

pub view AllRowsScreen(on.choose: Int) {
  live rows = written_rows()
  live columns = [
    data_table.column("number", "Row", sortable: false),
    data_table.column("words", "Work", sortable: false, cell_class: "written"),
    data_table.column("shaping", "Shaping", sortable: false),
    data_table.column("stitches", "Stitches after", sortable: false, numeric: true),
  ]
  live sheet = data_table.table(
    @rows,
    row => "{row.number} {row.half}".trim(),
    @columns,
    query: data_table.Query { page_size: 2 * max_rows },
  )

  <div class="card stack all-rows">
    <header>
      <hgroup>
        <h2>{work.piece.title()}</h2>
        <p>
          "Begin with {write_count(work.plan.stitches)}. "
          <span class="screen-only">"Choose a row to knit from there."</span>
        </p>
      </hgroup>
      <button class="screen-only" on.click={Window.print()}>
        <Icon name={icons.printer}/>"Print"
      </button>
    </header>
    if write_snag(work.guide) is some(snag) { <p class="alert danger">{snag}</p> }
    <data_table.Table table={@sheet} label="Rows" empty="There are no rows yet.">
      view cell(row, field) {
        if field == "words" and not row.half.is_empty() {
          <b class="half-name">"{row.half}: "</b>
          {row.words}
        } else if field == "number" and row.turn > 0 {
          <span
            class="continued"
            class.knitted={row.number <= work.rows_done}
            class.current={row.number == work.rows_done + 1}
          >
            "Row {row.number}, continued"
          </span>
        } else if field == "number" {
          <button
            class="link"
            class.knitted={row.number <= work.rows_done}
            aria-current={if row.number == work.rows_done + 1 { "step" }}
            aria-label="Knit from row {row.number}"
            on.click={on.choose(row.number)}
          >
            "Row {row.number} ({row.side})"
          </button>
        } else {
          "{@sheet.cell_text(row, field)}"
        }
      }
    </data_table.Table>
  </div>
}
