// Short ways for a test to enter a piece, and to read its rows back.
import ./basket { Piece }
import ./guide { Guide }
import ./lines { write_row }
import ./make_ups { MakeUp }
import ./plan { Plan }
import ./shaping { Action, Edges, Shaping }

pub fn once(action: Action, stitches: Int, edges: Edges, first_row: Int) -> Shaping {
  Shaping { id: 0, name: edges.name, action, stitches, edges, first_row }
}

// Gives the instructions their ids.
pub fn shaped(plan: Plan, shapings: [Shaping]) -> Plan {
  Plan {
    ..plan,
    shapings: List.filled_by(shapings.size, at => Shaping { ..shapings[at], id: at + 1 }),
  }
}

pub fn knitted_to(plan: Plan, rows_done: Size) -> Piece {
  var piece = Piece { name: "Test piece", plan }
  piece.set_rows_done(rows_done)
  piece
}

// A row in words, with a bar between two halves.
pub fn words(guide: Guide, row: Int) -> Text {
  guide.rows[row - 1].sections.map(section => write_row(section, guide.plan)).join(" | ")
}

pub fn all_words(plan: Plan, make_ups: [MakeUp] = []) -> List<Text> {
  guide = Guide(plan, make_ups)
  List.filled_by(guide.rows.size, index => words(guide, index + 1))
}

// A row's words and the stitches that they leave, or else each half's, under its name.
pub fn words_and_counts(plan: Plan, row: Int) -> List<Text> {
  Guide(plan).rows[row - 1].sections.map(section => {
    counted = "{write_row(section, plan)} = {section.row.after.count()}"
    if section.part == :whole { counted } else { "{section.part.label}: {counted}" }
  })
}
