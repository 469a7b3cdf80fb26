// A shaping instruction, such as "decrease at the armhole every 4th row, 6 times", and the single
// changes that it comes down to.
import ./needle { Edge, RowNumber, Side, StitchCount }

// Binding off and casting on need the yarn at that edge, so they can only begin a row.
pub table Action | label: Str | past: Str   | adds: Bool | begins_row: Bool {
  decrease       | "Decrease" | "decreased" | false      | false
  increase       | "Increase" | "increased" | true       | false
  bind_off       | "Bind off" | "bound off" | false      | true
  cast_on        | "Cast on"  | "cast on"   | true       | true
}

pub table Edges | label: Str       | list: List<Edge> {
  right         | "the right edge" | [:right]
  left          | "the left edge"  | [:left]
  both          | "each edge"      | [:right, :left]
}

pub fn Edges.opposite(self) -> Edges {
  match self {
    :right => :left
    :left => :right
    :both => :both
  }
}

pub data Shaping {
  key id: Int,
  name: Text,
  action: Action = :decrease,
  stitches: StitchCount = 1,
  edges: Edges,
  first_row: RowNumber,
  interval: RowNumber = 2,
  times: RowNumber = 1,
}

// What one instruction does to one edge in one row.
pub data Change { shaping_id: Int, row: Int, edge: Edge, action: Action, stitches: StitchCount }

pub fn Change.growth(self) -> Int {
  if @action.adds { @stitches } else { -@stitches }
}

// The change that's made at an edge for the `time`th time, counting from 0. One that has to begin a
// row, but falls on a row that ends at its edge, waits for the next.
fn Shaping.change(self, time: Int, edge: Edge, first_side: Side) -> Change {
  spec asked = @first_row + time * @interval
  claim if @action.begins_row {
    first_side.in_row(result.row).first_edge == edge and asked <= result.row <= asked + 1
  } else {
    result.row == asked
  }

  require time >= 0

  due = @first_row + time * @interval
  has_to_wait = @action.begins_row and first_side.in_row(due).first_edge != edge
  row = if has_to_wait { due + 1 } else { due }
  Change { shaping_id: @id, row, edge, action: @action, stitches: @stitches }
}

// Everything that the instruction asks for, in the order of its rows.
pub fn Shaping.changes(self, first_side: Side) -> List<Change> {
  var changes = List<Change>()
  for time in 0..@times {
    for edge in @edges.list { changes.push(@change(time, edge, first_side)) }
  }

  changes.sorted_by(change => change.row)
}

// The rows that have any of these changes, in order.
pub fn rows_of(changes: [Change]) -> List<Int> {
  var rows = List<Int>()
  for row in changes.map(change => change.row).sorted() {
    if rows.last() != row { rows.push(row) }
  }

  rows
}

// How many stitches these changes ask for, of one kind and at one edge.
pub fn total(changes: [Change], edge: Edge, action: Action) -> Int {
  claim result >= 0

  changes.sum(change => if change.edge == edge and change.action == action {
    change.stitches
  } else {
    0
  })
}
