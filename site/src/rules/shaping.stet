// A shaping instruction, such as "decrease at the armhole every 4th row, 6 times", and the single
// changes that it comes down to.
import ./needle { Edge, RowNumber, Side, StitchCount }

// Binding off and casting on need the yarn at that edge, so they can only begin a row.
pub table Action | label: Str | past: Str   | adds: Bool | begins_row: Bool {
  decrease       | "Decrease" | "decreased" | false      | false
  increase       | "Increase" | "increased" | true       | false
  bind_off       | "Bind off" | "bound off" | false      | true
  cast_on        | "Cast on"  | "cast on"   | true       | true
}

// The first three are the outer edges. The right half's neck is on its left, so it's a left edge.
pub table Edges | label: Str                   | list: List<Edge> | at_neck: Bool {
  right         | "the right edge"             | [:right]         | false
  left          | "the left edge"              | [:left]          | false
  both          | "each edge"                  | [:right, :left]  | false
  right_neck    | "the right half's neck edge" | [:left]          | true
  left_neck     | "the left half's neck edge"  | [:right]         | true
  both_necks    | "each neck edge"             | [:right, :left]  | true
}

pub fn Edges.opposite(self) -> Edges {
  match self {
    :right => :left
    :left => :right
    :right_neck => :left_neck
    :left_neck => :right_neck
    :both | :both_necks => self
  }
}

pub data Shaping {
  key id: Int,
  name: Text,
  action: Action = :decrease,
  stitches: StitchCount = 1,
  edges: Edges,
  first_row: RowNumber,
  interval: RowNumber = 2,
  times: RowNumber = 1,
}

// What one instruction does to one edge in one row.
pub data Change {
  shaping_id: Int,
  row: Int,
  edge: Edge,
  action: Action,
  stitches: StitchCount,
  at_neck: Bool = false,
}

pub fn Change.growth(self) -> Int {
  if @action.adds { @stitches } else { -@stitches }
}

pub spec fn growth_of(changes: [Change]) -> Int { changes.sum(change => change.growth()) }

// A change would be passed over if it came before row 1, or needed the yarn at the other edge.
pub spec fn Change.is_in_reach(self, first_side: Side) -> Bool {
  @row >= 1 and (not @action.begins_row or first_side.in_row(@row).first_edge == @edge)
}

// The change that's made at an edge for the `time`th time, counting from 0. One that has to begin a
// row, but falls on a row that ends at its edge, waits for the next.
fn Shaping.change(self, time: Int, edge: Edge, first_side: Side) -> Change {
  spec asked = @first_row + time * @interval
  claim if @action.begins_row {
    first_side.in_row(result.row).first_edge == edge and asked <= result.row <= asked + 1
  } else {
    result.row == asked
  }

  require time >= 0

  due = @first_row + time * @interval
  has_to_wait = @action.begins_row and first_side.in_row(due).first_edge != edge
  row = if has_to_wait { due + 1 } else { due }
  Change {
    shaping_id: @id,
    row,
    edge,
    action: @action,
    stitches: @stitches,
    at_neck: @edges.at_neck,
  }
}

// The rows in which the instruction shapes an edge, the first `times` times.
pub spec fn Shaping.rows_asked(self, edge: Edge, first_side: Side, times: Int) -> [Int] {
  if edge == :right and @edges is :left | :right_neck { return [] }
  if edge == :left and @edges is :right | :left_neck { return [] }
  range_list(0, times).map(time => @row_asked(time, edge, first_side))
}

spec fn Shaping.row_asked(self, time: Int, edge: Edge, first_side: Side) -> Int {
  row = @first_row + time * @interval
  begins_at_right = (row % 2 == 1) == (first_side == :right_side)
  if @action is :bind_off | :cast_on and begins_at_right != (edge == :right) {
    row + 1
  } else {
    row
  }
}

pub spec fn Shaping.changes_asked(self) -> Int {
  if @edges is :both | :both_necks { 2 * @times } else { @times }
}

spec fn rows_at(changes: [Change], edge: Edge) -> [Int] {
  changes.filter(change => change.edge == edge).map(change => change.row)
}

pub spec fn Shaping.owns(self, change: Change) -> Bool {
  change.shaping_id == @id
    and change.action == @action
    and change.stitches == @stitches
    and change.at_neck == (@edges is :right_neck | :left_neck | :both_necks)
}

// Whether these are all the changes that the instruction asks for, and no others.
pub spec fn Shaping.comes_to(self, changes: [Change], first_side: Side) -> Bool {
  changes.all(change => @owns(change))
    and is_permutation(rows_at(changes, :right), @rows_asked(:right, first_side, @times))
    and is_permutation(rows_at(changes, :left), @rows_asked(:left, first_side, @times))
}

// Everything that the instruction asks for, in the order of its rows.
pub fn Shaping.changes(self, first_side: Side) -> List<Change> {
  claim @comes_to(result, first_side)
  claim result.size == @changes_asked()
  claim every i in 1..result.size { result[i - 1].row <= result[i].row }
  claim every change in result { change.is_in_reach(first_side) }

  var changes = List<Change>()
  for time in 0..@times {
    invariant changes.all(change => @owns(change))
    invariant rows_at(changes, :right) == @rows_asked(:right, first_side, time)
    invariant rows_at(changes, :left) == @rows_asked(:left, first_side, time)

    spec earlier = changes
    for at, edge in @edges.list {
      invariant changes == earlier + @edges.list[..at].map(done => @change(time, done, first_side))

      changes.push(@change(time, edge, first_side))
    }

    spec right = @change(time, :right, first_side)
    spec left = @change(time, :left, first_side)
    prove right.row == @row_asked(time, :right, first_side)
      and left.row == @row_asked(time, :left, first_side)
  }

  spec unsorted = changes
  sorted = changes.sorted_by(change => change.row)
  proof reordering_keeps_rows(sorted, unsorted, :right)
  proof reordering_keeps_rows(sorted, unsorted, :left)
  sorted
}

proof fn reordering_keeps_rows(reordered: [Change], changes: [Change], edge: Edge) {
  require is_permutation(reordered, changes)
  claim is_permutation(rows_at(reordered, edge), rows_at(changes, edge))
}

// The rows that have any of these changes, in order.
pub fn rows_of(changes: [Change]) -> List<Int> {
  claim every change in changes { result.has(change.row) }
  claim every row in result {
    any change in changes { change.row == row }
  }

  claim every later, row in result {
    every earlier in 0..later { result[earlier] < row }
  }

  var rows = List<Int>()
  for row in changes.map(change => change.row).sorted() {
    if rows.last() != row { rows.push(row) }
  }

  rows
}

// How many stitches these changes ask for, of one kind and at one edge.
pub fn total(changes: [Change], edge: Edge, action: Action) -> Int {
  claim result >= 0

  changes.sum(change => if change.edge == edge and change.action == action {
    change.stitches
  } else {
    0
  })
}

// A row's totals leave out none of its changes, and put each at its own edge.
pub proof fn totals_add_up(changes: [Change], side: Side) {
  require changes.all(change => not change.action.begins_row or change.edge == side.first_edge)
  claim growth_of(changes)
    == total(changes, side.first_edge, :cast_on)
      - total(changes, side.first_edge, :bind_off)
      + total(changes, :right, :increase)
      - total(changes, :right, :decrease)
      + total(changes, :left, :increase)
      - total(changes, :left, :decrease)
  claim growth_of(changes.filter(change => change.edge == :right))
    == total(changes, :right, :cast_on)
      - total(changes, :right, :bind_off)
      + total(changes, :right, :increase)
      - total(changes, :right, :decrease)
  claim total(changes, side.last_edge, :cast_on) + total(changes, side.last_edge, :bind_off) == 0
}
