// Works a whole plan out into rows.
import ./clash { Clash, find_clash, sides_hold }
import ./margins { Margins }
import ./needle { Needle, max_rows, max_stitches }
import ./pattern { PatternRow, read_pattern, repeat_width }
import ./plan { Plan }
import ./progress { MakeUp, after_make_ups, as_worked, in_effect }
import ./repeat { Repeat }
import ./row { Row }
import ./shaping { Change }
import ./step { made_by, used_by }

// Why the row after a guide's last one can't be knitted.
pub type Snag = unreadable(message: Text) | clash(Clash) | too_few | too_many | too_long

pub type Guide {
  pub readonly plan: Plan,
  pub readonly changes: List<Change>,
  pub readonly pattern: List<PatternRow>,
  pub readonly start: Needle,
  pub readonly rows: List<Row> = [],
  pub readonly snag: Snag? = none,
}
  claim @start.count() == @plan.stitches
  // Each row begins with the very needle that the row before it left, marker and all.
  claim every i, row in @rows {
    row.before == if i == 0 { @start } else { @rows[i - 1].after }
  }
  // Each row has all the changes that are due in it, and no others.
  claim every i, row in @rows {
    row.changes == @changes.filter(change => change.row == i + 1)
  }
  // The edge stitches stay out of the repeats.
  claim every row in @rows { row.keeps_clear(@plan.edge_stitches) }
  // The rows alternate sides, and take the pattern's lines in turn. A line that's labeled for one
  // side is never given on the other.
  claim every i, row in @rows { row.side == @plan.first_side.in_row(i + 1) }
  claim every i, row in @rows {
    if not @pattern.is_empty() {
      follows(row, @pattern[(i + @plan.first_pattern_row - 1).floor_mod(@pattern.size)])
    } else {
      row.repeat.stitches == [@plan.ground.stitch(row.side)]
    }
  }

spec fn follows(row: Row, line: PatternRow) -> Bool {
  row.repeat == line.repeat and (line.side is none or line.side == row.side)
}

// The guide runs to the plan's last row, or on to the last change if that's later. It ends sooner
// only when everything has been bound off, or with a snag that says why.
pub fn Guide.new(take plan: Plan, make_ups: [MakeUp] = []) -> Guide {
  // Its changes, its pattern and its first needle are those of the plan.
  claim result.plan == plan
  claim result.changes == after_make_ups(plan.changes(), make_ups)
  claim if read_pattern(plan.pattern) returns lines {
    result.pattern == lines
  } else {
    result.pattern.is_empty()
  }

  claim result.start == plan.start(repeat_width(result.pattern))

  planned = plan.changes()
  put_off = in_effect(planned, make_ups)
  changes = as_worked(planned, put_off)
  pattern = read_pattern(plan.pattern) catch problem {
    return Guide {
      start: plan.start(1),
      plan,
      changes,
      pattern: [],
      snag: :unreadable(problem.message),
    }
  }

  start = plan.start(repeat_width(pattern))
  if find_clash(pattern, plan.first_side, plan.first_pattern_row) is some(clash) {
    return Guide { start, plan, changes, pattern, snag: :clash(clash) }
  }

  last_change = changes.map(change => change.row).max() else 0
  last_row = max(plan.rows, last_change)
  var guide = Guide { start, plan, changes, pattern }
  while guide.rows.size < last_row and guide.snag is none {
    if guide.end().count() == 0 and guide.rows.size >= last_change { break }
    guide.snag = guide.add_row(put_off)
  }

  guide
}

fn Guide.add_row(edit self, make_ups: [MakeUp]) -> Snag? {
  proved require find_clash(@pattern, @plan.first_side, @plan.first_pattern_row) is none
  claim identical(self, Guide { ..old self, rows: @rows })

  number = @rows.size + 1
  if number > max_rows { return :too_long }
  if @end().count() == 0 { return :too_few }

  side = @plan.first_side.in_row(number)
  repeat = if @pattern_row(number) is some(line) {
    @pattern[line - 1].repeat
  } else {
    Repeat.plain(@plan.ground.stitch(side))
  }

  due = @changes.filter(change => change.row == number)
  owed = make_ups.filter(it => it.missed.row <= number < it.row).map(it => it.missed)
  margins = Margins.after(@rows, owed, @plan.edge_stitches)
  row = Row(side, @end(), due, repeat, margins) catch _ { return :too_few }

  if row.after.count() > max_stitches { return :too_many }
  proof sides_hold(@pattern, @plan.first_side, @plan.first_pattern_row, @rows.size)
  @rows.push(row)
  none
}

// Whether the stitch pattern is at fault, which leaves the guide with no rows at all.
pub fn Guide.is_refused(self) -> Bool { @snag is some(:unreadable(_) | :clash(_)) }

// Which line of the stitch pattern a row follows, counting both from 1.
pub fn Guide.pattern_row(self, number: Int) -> Int? {
  claim (result is none) == @pattern.is_empty()
  claim if result is some(line) and 1 <= number <= @rows.size {
    follows(@rows[number - 1], @pattern[line - 1])
  }

  if @pattern.is_empty() { return none }
  (number + @plan.first_pattern_row - 2).floor_mod(@pattern.size) + 1
}

pub fn Guide.needle_after(self, rows: Int) -> Needle {
  if rows == 0 { @start } else { @rows[rows - 1].after }
}

pub fn Guide.end(self) -> Needle { @needle_after(@rows.size) }

// The steps of each row use exactly the stitches that the steps of the row before it made.
pub proof fn rows_meet(guide: Guide, index: Int) {
  require 1 <= index < guide.rows.size
  claim if guide.rows[index - 1].steps() returns earlier {
    if guide.rows[index].steps() returns later { used_by(later) == made_by(earlier) }
  }
}
