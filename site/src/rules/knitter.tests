// A model knitter, who knows nothing of how the guide works. She reads the words of each row and
// works them, stitch by stitch, on a needle whose stitches remember which column they stand in.
// Which stitches she lets be plain is in excuses.tests, and her tests are in knitting.tests.
import ./course { Section }
import ./division { Division }
import ./excuses { Excuses, share_of }
import ./generators { Few }
import ./guide { Guide }
import ./held { Part }
import ./lines { lines_of }
import ./make_ups { MakeUp }
import ./needle { Edge }
import ./plan { Ground, Plan }
import ./shaping { Change, Edges, Shaping }

// A line of a stitch pattern, and its width as she counts it.
pub data Motif { words: Text, width: Int }

pub type Chart = lace | cable | rib | fan | blank

// The repeats differ from row to row, so that a row out of turn would show.
fn Chart.motifs(self) -> List<Motif> {
  lines: List<(Text, Int)> = match self {
    :lace => [
      ("k1, yo, ssk, k3", 6), ("p2, k4", 6), ("yo, sk2p, yo, k3", 6), ("p1, p2tog, yo, p3", 6),
    ]
    :cable => [("p2, C4F, p2", 8), ("k1, p1", 2), ("k3, p1", 4)]
    :rib => [("k2, p1", 3)]
    :fan => [("k5, yo, cdd, yo, k5", 13), ("p6, k7", 13)]
    :blank => []
  }

  lines.map(((words, width)) => Motif { words, width })
}

fn Chart.text(self) -> Text { @motifs().map(motif => motif.words).join("\n") }

// `plain` has the columns that she has worked plain, and `shaped` those that she has increased in,
// or was left with after binding off.
data Needles {
  left: List<Int>,
  right: List<Int> = [],
  repeats_at: List<Int> = [],
  plain: List<Int> = [],
  shaped: List<Int> = [],
  decreases_at: List<(Edge, Int)> = [],
}

fn Needles.take_next(edit self, count: Int) -> List<Int> {
  taken: List<Int> = @left[..count]
  @left.remove_range(0, count)
  taken
}

fn times_in(words: Str) -> Int {
  if words.ends_with(" twice") { return 2 }
  (_, number) = (words.strip_suffix(" times") else return 1).cut_last(' ')
  number?.to_int() else panic("no number before `times`")
}

fn number_after(words: Str, prefix: Str) -> Int? { (try words.strip_prefix(prefix)).to_int() }

// Shaping leaves stitches that stand in no column until the fabric settles.
const unsettled = 1_000_000

fn Needles.work(edit self, words: Str, motif: Motif?, plain_stitch: Str) {
  if words.starts_with("[") {
    repeat = motif else panic("a repeat in a piece that has no pattern")
    expect words.starts_with("[{repeat.words}]")
    for _ in 0..times_in(words) {
      @repeats_at.push(@right.size)
      columns = @take_next(repeat.width)
      @right.extend(columns)
    }

    return
  }

  (used, made) = if number_after(words, "bind off the last ") is some(count) {
    (count, 0)
  } else if words.strip_suffix(" and slip 1 back") is some(binding) {
    count = number_after(binding, "bind off ") else panic("nothing to slip back")
    expect count < @left.size
    (count, 0)
  } else if number_after(words, "bind off ") is some(count) {
    @shaped.push(@left[count])
    (count + 1, 1)
  } else if number_after(words, "cast on ") is some(count) {
    (0, count)
  } else if number_after(words, "loop on ") is some(count) {
    expect @right.is_empty() or @left.is_empty()
    (0, count)
  } else if words[1..].to_int() is some(count) {
    expect words[..1] == plain_stitch
    @plain.extend(@left[..count])
    (count, count)
  } else if words[1..].starts_with("fb") {
    @shaped.extend(@left[..times_in(words)])
    (times_in(words), 2 * times_in(words))
  } else {
    // An ssk or an ssp belongs at the right edge, and a k2tog or a p2tog at the left.
    edge = if words.starts_with("ss") { Edge.right } else { :left }
    for time in 0..times_in(words) { @decreases_at.push((edge, @right.size + time)) }
    (2 * times_in(words), times_in(words))
  }

  _ = @take_next(used)
  @right.grow_by(made, unsettled)
}

// She writes out her own list of what's to be done, and corrects it when she misses something. The
// columns from `from` up to `to` are the ones that she's looking at, as they were cast on.
pub data Knitter {
  plan: Plan,
  motifs: List<Motif>,
  jobs: List<Change>,
  make_ups: List<MakeUp> = [],
  from: Int = 0,
  to: Int,
}

table edges_meant(edges: Edges) -> List<Edge> {
  :right or :left_neck => [:right]
  :left or :right_neck => [:left]
  else                 => [:right, :left]
}

pub fn Knitter.new(plan: Plan, chart: Chart) -> Knitter {
  var jobs = List<Change>()
  for shaping in plan.shapings {
    Shaping { id, action, stitches, .. } = shaping
    at_neck = shaping.edges.name.contains("neck")
    for edge in edges_meant(shaping.edges) {
      for time in 0..shaping.times {
        var row = shaping.first_row + time * shaping.interval
        if action is :bind_off | :cast_on and is_turned(plan, row) == (edge == :right) { row += 1 }
        jobs.push(Change { shaping_id: id, row, edge, action, stitches, at_neck })
      }
    }
  }

  if plan.division is some(Division { row, stitches, .. }) and stitches > 0 {
    edge = if is_turned(plan, row) { Edge.left } else { :right }
    jobs.push(Change { shaping_id: -1, row, edge, action: :bind_off, stitches, at_neck: true })
  }

  Knitter {
    plan: Plan { ..plan, pattern: chart.text() },
    motifs: chart.motifs(),
    jobs,
    to: plan.stitches,
  }
}

fn is_in(job: Change, part: Part) -> Bool {
  if part == :whole { return not job.at_neck }
  ((job.edge == :right) != job.at_neck) == (part == :right_half)
}

// She looks at one part alone, as if it had been a piece of its own from the start.
pub fn Knitter.at(self, part: Part) -> Knitter {
  jobs = @jobs.filter(job => is_in(job, part))
  var looking = Knitter { ..self, jobs, make_ups: @make_ups.filter(it => is_in(it.missed, part)) }
  division = @plan.division else return looking

  // She deals the stitches beside the neck out to the two halves, one each.
  beside = @plan.stitches - division.stitches
  odd = beside.floor_mod(2)
  neck = (beside - odd) / 2 + if division.is_mirrored { odd } else { 0 }
  parting = if is_turned(@plan, division.row) { neck + division.stitches } else { neck }
  if part == :right_half { looking.to = parting }
  if part == :left_half { looking.from = parting }
  looking
}

fn Knitter.dividing_row(self) -> Int { @plan.division?.row else Int.max_value() }

fn Knitter.parts_in(self, row: Int) -> List<Part> {
  if row < @dividing_row() { return [:whole] }
  if is_turned(@plan, row) { [:left_half, :right_half] } else { [:right_half, :left_half] }
}

fn is_turned(plan: Plan, row: Int) -> Bool { (row % 2 == 1) != (plan.first_side == :right_side) }

pub fn is_taper(job: Change) -> Bool { job.action is :decrease | :increase }
pub fn widens(job: Change) -> Bool { job.action is :increase | :cast_on }

// Picks one of her decreases and increases, which she works some rows late.
pub data Slip { pick: u8, rows_late: Few }

pub fn Knitter.miss(edit self, slip: Slip) {
  tapers = List.filled_by(@jobs.size, at => at).filter(at => is_taper(@jobs[at]))
  if tapers.is_empty() { return }
  edit job = @jobs[tapers[slip.pick % tapers.size]]
  @make_ups.push(MakeUp { missed: job, row: job.row + slip.rows_late })
  job.row += slip.rows_late
}

// How far the instructions have moved an edge outward by the end of a row.
pub fn Knitter.moved(self, edge: Edge, row: Int) -> Int {
  done = @jobs.filter(job => job.edge == edge and job.row <= row)
  done.sum(job => if widens(job) { job.stitches } else { -job.stitches })
}

// How many stitches an edge is still short of after a row, for increases that she missed.
pub fn Knitter.short(self, edge: Edge, row: Int) -> Int {
  owed = @make_ups.filter(it => it.missed.row <= row < it.row).map(it => it.missed)
  owed.filter(job => job.edge == edge and widens(job)).sum(job => job.stitches)
}

// Whether a stretch of a row's new stitches is inside the edge stitches, less any that she's short.
fn Knitter.is_inside(self, row: Int, from: Int, to: Int) -> Bool {
  (first, last) = if is_turned(@plan, row) { (Edge.left, Edge.right) } else { (:right, :left) }
  from >= @plan.edge_stitches - @short(first, row)
    and @count_after(row) - to >= @plan.edge_stitches - @short(last, row)
}

pub fn Knitter.is_widened(self, edge: Edge, row: Int) -> Bool {
  @moved(edge, row) > @moved(edge, row - 1)
}

pub fn Knitter.decreased(self, edge: Edge, row: Int) -> Int {
  due = @jobs.filter(job => job.action == :decrease and job.edge == edge and job.row == row)
  due.sum(job => job.stitches)
}

pub fn Knitter.has_two_kinds(self, edge: Edge, row: Int) -> Bool {
  due = @jobs.filter(job => job.edge == edge and job.row == row)
  due.any(job => job.action != due[0].action)
}

// The columns that should be on the needle after a row, from the right edge.
fn Knitter.columns_after(self, row: Int) -> List<Int> {
  List.filled_by(@count_after(row), i => @from - @moved(:right, row) + i)
}

pub fn Knitter.count_after(self, row: Int) -> Int {
  @to - @from + @moved(:right, row) + @moved(:left, row)
}

pub fn Knitter.widest(self) -> Int { @motifs.map(motif => motif.width).max() else 1 }

// To center the repeats, she fits in as many as she's told to, or else as many as she can, and
// halves the other stitches.
pub fn Knitter.repeat_column(self) -> Int {
  if @plan.repeat_start is some(stitch) { return stitch - 1 }
  repeats =
    @plan.repeats_across else (@plan.stitches - 2 * @plan.edge_stitches).floor_div(@widest())
  (@plan.stitches - repeats * @widest()) / 2
}

// The panel's first column, and the one after its last.
pub fn Knitter.panel(self) -> (Int, Int)? {
  if @motifs.is_empty() { return none }
  across = try @plan.repeats_across
  (@repeat_column(), @repeat_column() + across * @widest())
}

// Returns how many rows she was given.
pub fn Knitter.knit(self) -> Int {
  guide = Guide(@plan, @make_ups)
  if @panel() is some((first, end))
      and (first < @plan.edge_stitches or end > @plan.stitches - @plan.edge_stitches) {
    expect guide.is_refused() and guide.rows.is_empty()
    return 0
  }

  expect not guide.is_refused()
  looks = Part.all.map(part => @at(part))
  var excuses = Part.all.map(_ => Excuses {})
  for index, row in guide.rows {
    number = index + 1
    is_dividing = number == @dividing_row()
    if is_dividing {
      excuses = List.filled(excuses.size, copy excuses[Int(Part.whole)])
    }

    expect not @is_impossible(number)
    expect row.sections.map(section => section.part)
      == @parts_in(number).filter(part => looks[Int(part)].count_after(index) > 0)
    var patterned = List<Int>()
    for turn, section in row.sections {
      looking = looks[Int(section.part)]
      worked = looking.work(section, number, joins: is_dividing and turn == 1)
      excuses[Int(section.part)].judge(looking, worked, share_of(self, section.part, number))
      patterned += worked.patterned
    }

    // Each of a panel's columns is worked at most once in a row, and no other has the pattern.
    if @panel() is some((first, end)) {
      expect patterned.all(column => first <= column < end)
        and Set.of(patterned).size == patterned.size
    }
  }

  @check_ending(guide.rows.size, guide.snag is none)
  guide.rows.size
}

// What she did with each column in one part of a row. `shaped` is as in Needles, and `decreased`
// has the columns that her decreases left.
pub data Worked {
  row: Int,
  patterned: List<Int>,
  plain: List<Int>,
  shaped: List<Int>,
  decreased: List<(Edge, Int)>,
}

// Follows the words for one part of a row.
fn Knitter.work(self, section: Section, number: Int, joins: Bool) -> Worked {
  var needles = Needles { left: @columns_after(number - 1) }
  var wanted = @columns_after(number)
  if is_turned(@plan, number) {
    needles.left.reverse()
    wanted.reverse()
  }

  motif = @motif_for(number)
  lines = lines_of(section, @plan)
  expect (lines[0].text == "join a second ball") == joins
  for line in lines[if joins { 1 } else { 0 }..] {
    needles.work(line.text, motif, plain_stitch(@plan.ground, is_turned(@plan, number)))
    expect line.made == needles.right.size
  }

  expect needles.left.is_empty() and needles.right.size == wanted.size
  width = motif?.width else 0
  @check_decreases(needles, number)
  @check_repeats(needles, number, wanted, width)
  Worked {
    row: number,
    patterned: needles.repeats_at.flat_map(at => wanted[at..at + width]),
    plain: needles.plain,
    shaped: needles.shaped,
    decreased: needles.decreases_at.map(((edge, at)) => (edge, wanted[at])),
  }
}

fn Knitter.motif_for(self, row: Int) -> Motif? {
  if @motifs.is_empty() { return none }
  @motifs[(row - 1 + @plan.first_pattern_row - 1) % @motifs.size]
}

table plain_stitch(ground: Ground, is_wrong_side: Bool) -> Str {
  :stockinette         | true  => "p"
  :reverse_stockinette | false => "p"
  _                    | _     => "k"
}

// Each edge has the decreases that are due. A row that has room for a repeat has room for its edge
// stitches, outside those.
fn Knitter.check_decreases(self, needles: Needles, row: Int) {
  for edge in Edge.all {
    expect needles.decreases_at.count(it => it.0 == edge) == @decreased(edge, row)
  }

  if needles.repeats_at.is_empty() { return }
  for (_, at) in needles.decreases_at { expect @is_inside(row, at, at + 1) }
}

// Each repeat stands on the one below it, inside the edge stitches.
fn Knitter.check_repeats(self, needles: Needles, row: Int, wanted: [Int], width: Int) {
  for at in needles.repeats_at {
    expect needles.right[at..at + width] == wanted[at..at + width]
    expect (min(wanted[at], wanted[at + width - 1]) - @repeat_column()) % width == 0
    expect @is_inside(row, at, at + width)
  }
}

// Whether a row shapes a neck that isn't there, or divides off a half that has no stitches.
fn Knitter.is_impossible(self, row: Int) -> Bool {
  if row < @dividing_row() { return @jobs.any(job => job.at_neck and job.row == row) }
  if row > @dividing_row() { return false }
  counts = @parts_in(row).map(half => @at(half).count_after(row - 1))
  counts[0] <= 0 or counts[1] <= (@plan.division?.stitches else 0)
}

// She has done everything, or else can't do the next row, or has run short of stitches.
fn Knitter.check_ending(self, rows: Int, is_finished: Bool) {
  left = @count_after(rows)
  last_job = max(@jobs.map(job => job.row).max() else 0, @plan.division?.row else 0)
  if is_finished {
    expect rows == if left == 0 { last_job } else { max(@plan.rows, last_job) }
  } else {
    expect rows < last_job
    expect left == 0 or @is_impossible(rows + 1) or @parts_in(rows + 1).any(part => {
      looking = @at(part)
      due = looking.jobs.filter(job => job.row == rows + 1).sum(job => job.stitches)
      due > 0 and looking.count_after(rows) <= 2 * due
    })
  }
}
