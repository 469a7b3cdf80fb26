// Keeps each line of a stitch pattern on the side that its label names.
import ./needle { RowNumber, Side }
import ./pattern { PatternRow }

// A line of the pattern, counting from 1, and the side that it's labeled for.
pub data Label { line: Int, side: Side }

// Why some line would fall on the side opposite to its label.
pub type Clash =
  | out_of_step(Label)
  | odd_length(Label)
  | cannot_alternate(first: Label, second: Label, is_odd_length: Bool)

pub fn find_clash(pattern: [PatternRow], first_side: Side, first_line: RowNumber) -> Clash? {
  at = try pattern.find_where(row => row.side is not none)
  first = Label { line: at + 1, side: try pattern[at].side }

  // The first label settles the side of line 1, and so of every line.
  top_side = first.side.in_row(first.line)
  is_odd_length = pattern.size % 2 == 1
  for index, row in pattern {
    if row.side is some(side) and side != top_side.in_row(index + 1) {
      return :cannot_alternate(first, Label { line: index + 1, side }, is_odd_length)
    }
  }

  if is_odd_length { return :odd_length(first) }
  if top_side.in_row(first_line) != first_side { return :out_of_step(first) }
  none
}

// Whether the row that comes after `done` others is on a side that its line allows.
pub spec fn suits(pattern: [PatternRow], first_side: Side, first_line: Int, done: Int) -> Bool {
  if pattern.is_empty() { return true }
  side = pattern[(done + first_line - 1).floor_mod(pattern.size)].side
  side is none or side == first_side.in_row(done + 1)
}

// Without a clash, every line stays on its side, however long the piece is.
pub proof fn sides_hold(
  pattern: [PatternRow],
  first_side: Side,
  first_line: RowNumber,
  done: Size,
) {
  require find_clash(pattern, first_side, first_line) is none
  claim suits(pattern, first_side, first_line, done)
}

// A pattern is refused only if some line would really fall on the other side.
pub proof fn clash_is_real(pattern: [PatternRow], side: Side, line: RowNumber) {
  require every done in 0..2 * pattern.size { suits(pattern, side, line, done) }
  claim find_clash(pattern, side, line) is none

  prove every at in 0..pattern.size {
    pattern[at].side is none
      or (pattern.size % 2 == 0 and pattern[at].side == side.in_row(at + line))
  } by {
    comes_round(pattern, side, line, at)
  }
}

// A line is worked once in the first round of the repeat, and again a whole round later.
proof fn comes_round(pattern: [PatternRow], side: Side, line: RowNumber, at: Int) {
  require 0 <= at < pattern.size
  require every done in 0..2 * pattern.size { suits(pattern, side, line, done) }
  claim pattern[at].side is none
    or (pattern.size % 2 == 0 and pattern[at].side == side.in_row(at + line))

  done = (at + 1 - line).floor_mod(pattern.size)
  prove (done + line - 1).floor_mod(pattern.size) == at
  prove (done + pattern.size + line - 1).floor_mod(pattern.size) == at
}

// Changing either setting mends a pattern that's out of step, and no settings mend any other clash.
pub proof fn settings_help(
  pattern: [PatternRow],
  side: Side,
  line: RowNumber,
  other_side: Side,
  other_line: RowNumber,
) {
  claim match find_clash(pattern, side, line) {
    some(:out_of_step(_)) => find_clash(pattern, side.opposite(), line) is none
      and (other_line % 2 == line % 2 or find_clash(pattern, side, other_line) is none)
    some(_) => find_clash(pattern, other_side, other_line) is not none
    none => true
  }
}
