// Works a whole plan out into rows.
import ./bounds { HeldBounds }
import ./clash { Clash, find_clash, sides_hold }
import ./course { Course, Section, is_short }
import ./held { Held, Part }
import ./loss { keeps_repeats }
import ./make_ups {
  Debts, MakeUp, Told, after_make_ups, as_worked, earlier_rows_stay, in_effect, lacking,
}
import ./margins { HeldMargins }
import ./needle { Needle, max_rows, max_stitches }
import ./panel { Panel }
import ./pattern { PatternRow, read_pattern, repeat_width }
import ./plan { Plan }
import ./repeat { Repeat, Stitching }
import ./shaping { Change, growth_of }
import ./step { made_by, used_by }

// Why the row after a guide's last one can't be knitted.
pub type Snag =
  | unreadable(message: Text)
  | clash(Clash)
  | misfit(Panel)
  | too_few(Part)
  | too_many
  | too_long
  | no_neck
  | empty_half(Part)

// What a row hands on to the next. `split` is where two halves part a panel.
data Carried { margins: HeldMargins, split: Int }

// Where a row's repeats may go.
data Layout { margins: HeldMargins, split: Int, bounds: HeldBounds }

pub type Guide {
  pub readonly plan: Plan,
  pub readonly changes: List<Change>,
  pub readonly pattern: List<PatternRow>,
  pub readonly panel: Panel? = none,
  pub readonly start: Needle,
  pub readonly rows: List<Course> = [],
  pub readonly snag: Snag? = none,
  make_ups: List<MakeUp> = [],
  carried: List<Carried> = [],
}
  claim @carried.size == @rows.size
  claim every it in @carried { it.margins.outer.edge_stitches == @plan.edge_stitches }
  claim @start.count() == @plan.stitches
  claim @panel == @plan.panel(@pattern)
  claim every line in @pattern { repeat_width(@pattern) % line.repeat.width == 0 }
  // Make-ups or not, each instruction has as many changes as it asks for, and there are no others.
  claim every shaping in @plan.instructions() {
    @changes.count(change => change.shaping_id == shaping.id) == shaping.changes_asked()
  }
  claim every change in @changes {
    any shaping in @plan.instructions() { shaping.owns(change) }
  }
  claim every change in @changes { change.is_in_reach(@plan.first_side) }
  claim @rows.size <= max_rows
  claim every row in @rows {
    row.before.count() >= 1 and 0 <= row.after.count() <= max_stitches
  }
  // Each row begins with the very needle that the row before it left, marker and all. The
  // dividing row parts it, and every row from there on has two halves.
  claim every i, row in @rows {
    row.before == @plan.needle_for(
      i + 1,
      if i == 0 { Held.whole(@start) } else { @rows[i - 1].after },
      @start,
    )
  }
  claim every i, row in @rows {
    row.before.count() == if i == 0 { @start.count() } else { @rows[i - 1].after.count() }
  }
  claim every i, row in @rows { (row.before is :halves(_, _)) == @plan.is_divided_in(i + 1) }
  // Dividing leaves each half a stitch of its own, apart from the neck's.
  claim every i, row in @rows {
    if @plan.divides_in(i + 1) {
      every half in row.before.parts(row.side) {
        row.before.of(half).count() > @plan.neck_in(i + 1, half)
      }
    }
  }
  // Each row has all the changes that are due in it, and no others.
  claim every i, row in @rows {
    row.changes == @changes.filter(change => change.row == i + 1)
  }
  claim every row in @rows {
    row.after.count() == row.before.count() + growth_of(row.changes)
  }
  // The edge stitches stay out of the repeats, but for as many as a missed increase has cost her.
  claim every i, row in @rows {
    every section in row.sections { clears_edges(section, i + 1, @plan.edge_stitches, @make_ups) }
  }
  // No repeat strays from a panel's place in the fabric.
  claim if @panel is some(panel) {
    every row in @rows {
      every section in row.sections { section.row.keeps_within(panel.width()) }
    }
  }
  // However short its line, a row has the pattern in whole repeats of the widest, in their columns.
  claim every row in @rows {
    every section in row.sections { section.row.lines_up_with(repeat_width(@pattern)) }
  }
  // No row has more repeats than she asked for, counting by the widest line.
  claim if @plan.repeats_across is some(across) and not @pattern.is_empty() {
    every row in @rows { row.in_repeats() <= across * repeat_width(@pattern) }
  }
  // The rows alternate sides, and take the pattern's lines in turn. A line that's labeled for one
  // side is never given on the other.
  claim every i, row in @rows { row.side == @plan.first_side.in_row(i + 1) }
  claim every i, row in @rows {
    if not @pattern.is_empty() {
      follows(row, @pattern[(i + @plan.first_pattern_row - 1).floor_mod(@pattern.size)])
    } else {
      every section in row.sections {
        section.row.repeat.stitches == [@plan.ground.stitch(row.side)]
      }
    }
  }

spec fn clears_edges(section: Section, row: Int, edge_stitches: Int, make_ups: [MakeUp]) -> Bool {
  on_right = lacking(make_ups, row, :right, section.part == :left_half)
  on_left = lacking(make_ups, row, :left, section.part == :right_half)
  section.row.keeps_clear(:right, edge_stitches - on_right)
    and section.row.keeps_clear(:left, edge_stitches - on_left)
}

// One more make-up leaves no edge lacking fewer stitches.
proof fn stays_clear(section: Section, row: Int, edge_stitches: Int, make_ups: [MakeUp]) {
  require not make_ups.is_empty()
  require clears_edges(section, row, edge_stitches, make_ups[..make_ups.size - 1])
  claim clears_edges(section, row, edge_stitches, make_ups)
}

spec fn follows(row: Course, line: PatternRow) -> Bool {
  row.sections.all(section => section.row.repeat == line.repeat)
    and (line.side is none or line.side == row.side)
}

// The guide runs to the plan's last row, or on to the last change or the division if that's later.
// It ends sooner only when everything has been bound off, or with a snag that says why.
pub fn Guide.new(take plan: Plan, make_ups: [MakeUp] = []) -> Guide {
  // Its changes, its pattern and its first needle are those of the plan.
  claim result.plan == plan
  claim result.changes == after_make_ups(plan.changes(), make_ups)
  claim if read_pattern(plan.pattern) returns lines {
    result.pattern == lines
  } else {
    result.pattern.is_empty()
  }

  claim result.start == plan.start(result.pattern)

  // It stops only when it's finished or has met a real snag, and has no row that isn't called for.
  claim if result.snag is some(snag) { result.is_stopped_by(snag) } else { result.is_finished() }
  claim result.rows.size <= plan.rows or result.has_shaping_after(result.rows.size - 1)
  claim if read_pattern(plan.pattern) fails problem { result.snag == :unreadable(problem.message) }
  claim if find_clash(result.pattern, plan.first_side, plan.first_pattern_row) is some(clash) {
    result.snag == :clash(clash)
  }

  claim if result.panel is some(panel) and not panel.fits(result.start, plan.edge_stitches) {
    result.is_refused()
  }

  claim if result.is_refused() { result.rows.is_empty() }
  claim result.is_refused() or result.make_ups == in_effect(plan.changes(), make_ups)

  planned = plan.changes()
  put_off = in_effect(planned, make_ups)
  changes = as_worked(planned, put_off)
  pattern = read_pattern(plan.pattern) catch problem {
    return Guide {
      start: plan.start([]),
      plan,
      changes,
      pattern: [],
      snag: :unreadable(problem.message),
    }
  }

  panel = plan.panel(pattern)
  start = plan.start(pattern)
  if find_clash(pattern, plan.first_side, plan.first_pattern_row) is some(clash) {
    return Guide { start, plan, changes, pattern, panel, snag: :clash(clash) }
  }

  if panel is some(it) and not it.fits(start, plan.edge_stitches) {
    return Guide { start, plan, changes, pattern, panel, snag: :misfit(it) }
  }

  // She knitted from the guide as it stood, until each make-up in turn changed it.
  var guide = Guide { start, plan, changes: planned, pattern, panel }
  var told = Map<Int, Told>(), furthest = 0
  for at, make_up in put_off {
    invariant guide.is_under_way() and guide.make_ups == put_off[..at]
    invariant guide.changes == after_make_ups(guide.plan.changes(), put_off[..at])

    furthest = max(furthest, make_up.row)
    guide.work_to(furthest, told)
    told = guide.put_off(make_up)
  }

  guide.work_to(Int.max_value(), told)
  guide
}

// Adds rows up to this one, unless the guide is finished or meets a snag first.
fn Guide.work_to(edit self, row: Int, told: Map<Int, Told>) {
  proved require @is_under_way()
  claim identical(self, Guide { ..old self, rows: @rows, carried: @carried, snag: @snag })
  claim @is_under_way()
  claim @snag is not none or @rows.size >= row or @is_finished()

  last_change = max(@changes.map(change => change.row).max() else 0, @plan.division?.row else 0)
  last_row = min(row, max(@plan.rows, last_change))
  while @rows.size < last_row and @snag is none {
    if @end().count() == 0 and @rows.size >= last_change { break }
    @snag = @add_row(told.get(@rows.size + 1))
  }
}

// Moves a missed change to its new row. The rows from the missed one on have to be worked out
// again, so they're taken out, and returned by their numbers.
fn Guide.put_off(edit self, make_up: MakeUp) -> Map<Int, Told> {
  proved require @is_under_way() and @changes.has(make_up.missed)
  claim @is_under_way()
  claim @changes == after_make_ups(old @changes, [make_up])
  claim @make_ups == old @make_ups + [make_up]
  claim @plan == old @plan and @pattern == old @pattern and @start == old @start

  @make_ups.push(make_up)
  var told = Map<Int, Told>()
  for number in make_up.missed.row..=@rows.size {
    if not @make_ups.any(it => it.spans(number)) { continue }
    (course, split) = (@rows[number - 1], @carried[number - 1].split)
    told[number] = Told {
      course,
      split,
      is_finished: number < make_up.row,
      made_up: make_up.missed,
    }
  }

  spec earlier = @changes
  @changes = as_worked(@changes, [make_up])
  @rows.truncate(make_up.missed.row - 1)
  @carried.truncate(make_up.missed.row - 1)
  prove every i, row in @rows {
    row.changes == @changes.filter(change => change.row == i + 1)
  } by {
    earlier_rows_stay(earlier, make_up, i + 1)
  }

  prove every i, row in @rows {
    every section in row.sections { clears_edges(section, i + 1, @plan.edge_stitches, @make_ups) }
  } by {
    stays_clear(section, i + 1, @plan.edge_stitches, @make_ups)
  }

  @snag = none
  told
}

// Its pattern is sound, every row so far is called for, and any snag is real.
spec fn Guide.is_under_way(self) -> Bool {
  find_clash(@pattern, @plan.first_side, @plan.first_pattern_row) is none
    and not @is_refused()
    and (@rows.size <= @plan.rows or @has_shaping_after(@rows.size - 1))
    and if @snag is some(snag) { @is_stopped_by(snag) } else { true }
}

spec fn Guide.has_shaping_after(self, row: Int) -> Bool {
  @changes.any(change => change.row > row)
    or (@plan.division is some(division) and division.row > row)
}

spec fn Guide.is_finished(self) -> Bool {
  not @has_shaping_after(@rows.size) and (@rows.size >= @plan.rows or @end().count() == 0)
}

// Whether what the snag says of the pattern, or of the next row, is true.
spec fn Guide.is_stopped_by(self, snag: Snag) -> Bool {
  due = @changes.filter(change => change.row == @rows.size + 1)
  side = @plan.first_side.in_row(@rows.size + 1)
  held = @next_needle()
  left = held.count()
  not @is_finished() and match snag {
    :unreadable(_) => read_pattern(@plan.pattern) fails _
    :clash(clash) => find_clash(@pattern, @plan.first_side, @plan.first_pattern_row) == clash
    :misfit(panel) => @panel == panel and not panel.fits(@start, @plan.edge_stitches)
    :too_few(part) => (part == :whole and left == 0) or is_short(held, part, due, side)
    :too_many => left + growth_of(due) > max_stitches
    :no_neck => not @plan.is_divided_in(@rows.size + 1) and due.any(change => change.at_neck)
    :empty_half(half) => @plan.divides_in(@rows.size + 1)
      and half != :whole
      and held.of(half).count() <= @plan.neck_in(@rows.size + 1, half)
    :too_long => @rows.size == max_rows and @has_shaping_after(max_rows)
  }
}

// Adds the next row, or else says why it can't be knitted.
fn Guide.add_row(edit self, told: read Told?) -> Snag? {
  proved require find_clash(@pattern, @plan.first_side, @plan.first_pattern_row) is none
  proved require not @is_finished()
  claim identical(self, Guide { ..old self, rows: @rows, carried: @carried })
  claim if result is some(snag) {
    identical(self, old self)
      and @is_stopped_by(snag)
      and snag is not :unreadable(_) | :clash(_) | :misfit(_)
  } else {
    @rows.size == old @rows.size + 1
  }

  // A finished row is given no repeat that she wasn't told to knit.
  claim if result is none and told is some(it) and it.is_finished {
    row = @rows[@rows.size - 1]
    keeps_repeats(row, it.course, @plan.ground.stitch(row.side))
  }

  number = @rows.size + 1
  (side, held) = (@plan.first_side.in_row(number), @next_needle())
  due = @changes.filter(change => change.row == number)
  if @snag_before(held, due) is some(snag) { return snag }

  stitching = @stitching_in(number)
  layout = @lay_out(held, due, stitching, told)
  row = Course(side, held, due, stitching, layout.bounds, @plan.divides_in(number)) catch shortage {
    return :too_few(shortage.part)
  }

  if row.after.count() > max_stitches { return :too_many }
  prove if told is some(it) and it.is_finished and not stitching.repeat.is_all(stitching.plain) {
    every section in row.sections {
      it.covers_part(section.part, layout.bounds.of(section.part), section.row.before)
    }
  }

  prove every section in row.sections {
    clears_edges(section, number, @plan.edge_stitches, @make_ups)
  }

  prove if @panel is some(panel) {
    every section in row.sections { section.row.keeps_within(panel.width()) }
  }

  proof sides_hold(@pattern, @plan.first_side, @plan.first_pattern_row, @rows.size)
  @carried.push(Carried { margins: layout.margins.after(row.changes), split: layout.split })
  @rows.push(row)
  none
}

// What stops the next row before any of it is worked, if it has this needle and these changes.
fn Guide.snag_before(self, held: Held, due: [Change]) -> Snag? {
  number = @rows.size + 1
  if number > max_rows { return :too_long }
  if @plan.divides_in(number) {
    halves = held.parts(@plan.first_side.in_row(number))
    empty = halves.first_where(it => held.of(it).count() <= @plan.neck_in(number, it))
    if empty is some(half) { return :empty_half(half) }
  }

  if held.count() == 0 { return :too_few(:whole) }
  if held is :whole(_) and due.any(change => change.at_neck) { return :no_neck }
  none
}

fn Guide.stitching_in(self, row: Int) -> Stitching {
  plain = @plan.ground.stitch(@plan.first_side.in_row(row))
  line = @pattern_row(row) else return Stitching { repeat: Repeat.plain(plain), plain, widest: 1 }
  Stitching { repeat: @pattern[line - 1].repeat, plain, widest: repeat_width(@pattern) }
}

// Finds where the next row's repeats may go.
fn Guide.lay_out(
  self,
  held: Held,
  due: [Change],
  stitching: Stitching,
  told: read Told?,
) -> Layout {
  number = @rows.size + 1
  debts = Debts(@make_ups, number)

  // The margins are stitches that shaping has left in the fabric, so they're handed on. Dividing
  // gives the neck edges theirs afresh, so it comes before a missed decrease widens them.
  earlier = @last_carried()
  var margins = earlier.margins, split = earlier.split
  if @plan.divides_in(number) { margins = margins.divided(held) }
  margins = debts.widen(margins, due)

  // The bounds are for this row alone. If they were handed on, a repeat that had to be plain here
  // would stay so after its reason had gone. A plain line has no repeats for her to have been told.
  var bounds = match told {
    some(it) if not stitching.repeat.is_all(stitching.plain) => it.bounds(margins, held, debts)
    else => HeldBounds(margins)
  }

  // What she was told can move a bound outward, so the panel comes last, where nothing undoes it.
  if @panel is some(panel) {
    favored = if @plan.division?.is_mirrored == true { Part.right_half } else { :left_half }
    split = told?.split else margins.split_of(panel, held, split, favored)
    bounds = bounds.around(panel, held, split)
  }

  Layout { margins, split, bounds }
}

// At first the margins are just the edge stitches. Two halves would part a panel at the center,
// where the neck is, until one of them is widened past that.
fn Guide.last_carried(self) -> Carried {
  @carried.last() else Carried { margins: HeldMargins(@plan.edge_stitches), split: @start.center() }
}

// Whether the stitch pattern is at fault, which leaves the guide with no rows at all.
pub fn Guide.is_refused(self) -> Bool { @snag is some(:unreadable(_) | :clash(_) | :misfit(_)) }

// Which line of the stitch pattern a row follows, counting both from 1.
pub fn Guide.pattern_row(self, number: Int) -> Int? {
  claim (result is none) == @pattern.is_empty()
  claim if result is some(line) and 1 <= number <= @rows.size {
    follows(@rows[number - 1], @pattern[line - 1])
  }

  if @pattern.is_empty() { return none }
  (number + @plan.first_pattern_row - 2).floor_mod(@pattern.size) + 1
}

pub fn Guide.needle_after(self, rows: Int) -> Held {
  if rows == 0 { :whole(@start) } else { @rows[rows - 1].after }
}

pub fn Guide.end(self) -> Held { @needle_after(@rows.size) }

// What the row after the last would be worked on.
pub fn Guide.next_needle(self) -> Held { @plan.needle_for(@rows.size + 1, @end(), @start) }

// The steps of each row use exactly the stitches that the steps of the row before it made. So do
// those of each half.
pub proof fn rows_meet(guide: Guide, index: Int) {
  require 1 <= index < guide.rows.size
  claim guide.rows[index].sections.sum(it => it.row.before.right + it.row.before.left)
    == guide.rows[index - 1].sections.sum(it => it.row.after.right + it.row.after.left)
  claim every before in guide.rows[index - 1].sections {
    every after in guide.rows[index].sections {
      if before.part == after.part and before.row.steps() returns earlier {
        if after.row.steps() returns later { used_by(later) == made_by(earlier) }
      }
    }
  }
}
