// Everything that the knitter copies from her pattern.
import ./division { Division }
import ./held { Held, Part }
import ./needle { Needle, RowNumber, Side, StitchCount }
import ./panel { Panel, RepeatCount }
import ./pattern { PatternRow, read_pattern, repeat_width }
import ./shaping { Change, Shaping }
import ./stitch { Stitch }

pub type EdgeStitches = Int where 0 <= it <= 10, "Enter from 0 to 10 stitches."

// What the plain stitches are, on each side.
pub table Ground      | label: Str            | front: Stitch | back: Stitch {
  stockinette         | "Stockinette"         | :k            | :p
  reverse_stockinette | "Reverse stockinette" | :p            | :k
  garter              | "Garter stitch"       | :k            | :k
}

pub fn Ground.stitch(self, side: Side) -> Stitch {
  if side == :right_side { @front } else { @back }
}

pub data Plan {
  stitches: StitchCount = 40,
  rows: RowNumber = 40,
  first_side: Side = :right_side,
  edge_stitches: EdgeStitches = 1,
  ground: Ground = :stockinette,
  // This is kept as it was typed, even while it can't be read, so that no typing is lost.
  pattern: Text = "",
  first_pattern_row: RowNumber = 1,
  // A stitch at which a repeat begins, counted from the right edge. With none, they're centered.
  repeat_start: StitchCount? = none,
  // How many repeats make up a panel. With none, there are as many as fit.
  repeats_across: RepeatCount? = none,
  shapings: List<Shaping> = [],
  division: Division? = none,
} where shapings.all(shaping => shapings.count(other => other.id == shaping.id) == 1)

// The shaping that she entered, and then the neck's bind-off if there is one.
pub fn Plan.instructions(self) -> List<Shaping> {
  claim every shaping in result { result.count(other => other.id == shaping.id) == 1 }
  claim if @division is some(division) and division.stitches > 0 {
    result.last() is some(neck)
      and result == @shapings + [neck]
      and division.bind_off(neck.id, @first_side.in_row(division.row)) == neck
  } else {
    result == @shapings
  }

  division = @division else return @shapings

  // New instructions are numbered from 1, so adding one doesn't change the neck's id or color.
  var id = 0
  while @shapings.any(shaping => shaping.id == id) { id -= 1 }
  neck = division.bind_off(id, @first_side.in_row(division.row)) else return @shapings
  @shapings + [neck]
}

pub fn Plan.changes(self) -> List<Change> {
  // Merging the instructions leaves each with just its own changes, and adds none.
  claim every shaping in @instructions() {
    shaping.comes_to(result.filter(change => change.shaping_id == shaping.id), @first_side)
  }

  claim every change in result {
    any shaping in @instructions() { shaping.owns(change) }
  }

  claim every shaping in @instructions() {
    result.count(change => change.shaping_id == shaping.id) == shaping.changes_asked()
  }

  claim every change in result { change.is_in_reach(@first_side) }

  instructions = @instructions()
  changes = instructions.flat_map(shaping => shaping.changes(@first_side))
  prove every shaping in instructions {
    changes.filter(change => change.shaping_id == shaping.id) == shaping.changes(@first_side)
  } by {
    merging_keeps(instructions, shaping, @first_side)
  }

  changes
}

// An instruction's id picks its own changes back out of the merged list.
proof fn merging_keeps(shapings: [Shaping], one: Shaping, side: Side) {
  require every shaping in shapings { shaping.changes(side) returns _ }
  require shapings.count(other => other.id == one.id) == if shapings.has(one) { 1 } else { 0 }

  spec picked = shapings
    .flat_map(shaping => shaping.changes(side))
    .filter(change => change.shaping_id == one.id)
  claim if shapings.has(one) { picked == one.changes(side) } else { picked.is_empty() }

  if shapings.last() is some(last) {
    rest = shapings[..shapings.size - 1]
    merging_keeps(rest, one, side)
    if last.id == one.id {
      filter_all(last.changes(side), change => change.shaping_id == one.id)
    } else {
      filter_none(last.changes(side), change => change.shaping_id == one.id)
    }
  }
}

// There's no panel without a stitch pattern.
pub fn Plan.panel(self, pattern: [PatternRow]) -> Panel? {
  claim (result is none) == (@repeats_across is none or pattern.is_empty())
  claim if result is some(panel) and @repeats_across is some(across) {
    panel.width() == across * repeat_width(pattern)
  }

  if pattern.is_empty() { return none }
  Panel { repeats: try @repeats_across, repeat_width: repeat_width(pattern) }
}

// The needle before the first row, with its marker placed for this stitch pattern.
pub fn Plan.start(self, pattern: [PatternRow]) -> Needle {
  claim result.count() == @stitches
  claim if @repeat_start is some(stitch) { result.right == stitch - 1 }

  // Centered repeats leave as few stitches over as they can, and any odd one is on the left.
  claim if @repeat_start is none and @panel(pattern) is none {
    width = repeat_width(pattern)
    on_right = (result.right - @edge_stitches).floor_mod(width)
    on_left = (result.left - @edge_stitches).floor_mod(width)
    on_right <= on_left <= on_right + 1 and on_right + on_left < width
  }

  // A centered panel has as many stitches on each side, and any odd one on the left.
  claim if @repeat_start is none and @panel(pattern) is some(centered) {
    result.right <= result.left - centered.width() <= result.right + 1
  }

  inside = @stitches - 2 * @edge_stitches
  left_over = match @panel(pattern) {
    some(panel) => inside - panel.width()
    none => inside.floor_mod(repeat_width(pattern))
  }

  centered = @edge_stitches + left_over.floor_div(2)
  right = if @repeat_start is some(stitch) { stitch - 1 } else { centered }
  Needle { right, left: @stitches - right }
}

// Whether this row works two halves.
pub fn Plan.is_divided_in(self, row: Int) -> Bool {
  @division is some(division) and division.row <= row
}

pub fn Plan.divides_in(self, row: Int) -> Bool {
  @division is some(division) and division.row == row
}

// What a row is worked on, if the one before it left `held`, and the piece began with `start`.
pub fn Plan.needle_for(self, row: Int, held: Held, start: Needle) -> Held {
  claim if @division is some(division) and division.row == row {
    result == division.halves(held.of(:whole), start, @first_side.in_row(row))
  } else {
    result == held
  }

  if @division is some(division) and division.row == row {
    return division.halves(held.of(:whole), start, @first_side.in_row(row))
  }

  held
}

// How many of the stitches that a part has, as a row begins, are the neck's and not its own.
pub fn Plan.neck_in(self, row: Int, part: Part) -> Int {
  if @division is some(division) and division.row == row {
    return division.neck_in(part, @first_side.in_row(row))
  }

  0
}

// A file may have any ids, so there may be none above the highest.
pub fn Plan.unused_id(self) -> Int {
  var id = @shapings.size + 1
  while @shapings.any(shaping => shaping.id == id) { id += 1 }
  id
}

// Adds an instruction, or replaces the one that has its id.
pub fn Plan.put(edit self, shaping: Shaping) {
  match @shapings.find_where(other => other.id == shaping.id) {
    some(at) => @shapings[at] = shaping
    none => @shapings.push(shaping)
  }
}

// The plan for the opposite front or shoulder. The repeats move to match, but their own stitches
// aren't reversed. That takes their width, so this is none if the pattern can't be read. A panel
// that doesn't fit has no mirror image either.
pub fn Plan.mirrored(self) -> Plan? {
  // A panel is as far from the right edge as it was from the left.
  claim if result is some(copied) and read_pattern(@pattern) returns lines {
    if @panel(lines) is some(panel) {
      copied.panel(lines) == panel
        and copied.start(lines).right == @start(lines).left - panel.width()
    }
  }

  shapings = @shapings.map(shaping => Shaping { ..shaping, edges: shaping.edges.opposite() })
  division = @division.map(it => Division { ..it, is_mirrored: not it.is_mirrored })
  pattern = read_pattern(@pattern) catch _ { return none }
  width = repeat_width(pattern)
  start = @start(pattern)
  var mirror = Plan { ..self, shapings, division }
  if @panel(pattern) is some(panel) {
    if not panel.fits(start, @edge_stitches) { return none }
    on_left = start.left - panel.width()
    if on_left != start.right { mirror.repeat_start = on_left + 1 }
  } else if (start.left - start.right) % width != 0 {
    mirror.repeat_start = start.left.floor_mod(width) + 1
  }

  mirror
}
