// Which stitches the model knitter lets be plain. She expects every whole repeat to be worked in
// pattern, unless it has one of these excuses:
//
// 1. It isn't in this part's share of the row (`share_of`).
// 2. It's too near an edge for that edge's shaping (`near_edge`), or has been since the edge was
//    last widened.
// 3. It has a scar, or lies outside one. A scar is more than an excuse, since it has to stay plain.
// 4. She shaped one of its stitches, in a row that has two kinds of shaping at an edge.
import ./held { Part }
import ./knitter { Knitter, Worked, is_taper, widens }
import ./needle { Edge }

// Columns are given as the first, and the one after the last.
pub data Columns { first: Int = Int.min_value(), end: Int = Int.max_value() }

// The stitch that a decrease left, at an edge that hasn't been widened since. A missed increase may
// have pushed it into a repeat, even the other half's, which she knits until `made_up_in`.
pub data Scar { edge: Edge, column: Int, made_up_in: Int }

// What she remembers of one part from row to row.
pub data Excuses { scars: List<Scar> = [], unexcused: Columns = Columns {} }

// Checks one part of a row. `knitter` is looking at just that part.
pub fn Excuses.judge(edit self, knitter: Knitter, worked: Worked, share: Columns) {
  @note_shaping(knitter, worked)
  @check_scars(knitter, worked)
  @check_plain(knitter, worked, share)
  @hand_on(knitter, worked.row)
}

fn Excuses.note_shaping(edit self, knitter: Knitter, worked: Worked) {
  row = worked.row
  for (edge, column) in worked.decreased { @scars.push(scar(knitter, edge, column, row)) }
  @scars.retain(it => not knitter.is_widened(it.edge, row))

  first = knitter.from + near_edge(knitter, :right, row) - least_moved(knitter, :right, row)
  end = knitter.to + least_moved(knitter, :left, row) - near_edge(knitter, :left, row)
  @unexcused = @unexcused.within(Columns { first, end })
}

// No repeat stands on a scar. At an edge that's short, she has knitted it over those.
fn Excuses.check_scars(self, knitter: Knitter, worked: Worked) {
  row = worked.row
  binding = @scars.filter(it => row >= it.made_up_in and knitter.short(it.edge, row - 1) == 0)
  expect not binding.any(it => worked.patterned.has(it.column))
}

// No whole repeat is worked plain without an excuse.
fn Excuses.check_plain(self, knitter: Knitter, worked: Worked, share: Columns) {
  if knitter.motifs.is_empty() { return }
  is_crowded = Edge.all.any(edge => knitter.has_two_kinds(edge, worked.row))
  plain = (if is_crowded { worked.plain } else { worked.plain + worked.shaped }).sorted()
  Columns { first, end } = @unexcused.within(share)
  (origin, width) = (knitter.repeat_column(), knitter.widest())
  for at, column in plain {
    is_whole = (column - origin) % width == 0 and plain.get(at + width - 1) == column + width - 1
    expect not (is_whole and first <= column <= end - width)
  }
}

fn Excuses.hand_on(edit self, knitter: Knitter, row: Int) {
  for it in @scars {
    if it.edge == :right { @unexcused.first = max(@unexcused.first, it.column + 1) }
    if it.edge == :left { @unexcused.end = min(@unexcused.end, it.column) }
  }

  // A widened edge has only the next row's excuses, which reach into the far half if that divides.
  if knitter.is_widened(:right, row) {
    @unexcused.first =
      knitter.from + near_edge(knitter, :right, row + 1) - knitter.moved(:right, row)
  }

  if knitter.is_widened(:left, row) {
    @unexcused.end = knitter.to + knitter.moved(:left, row) - near_edge(knitter, :left, row + 1)
  }
}

fn Columns.within(self, other: Columns) -> Columns {
  Columns { first: max(@first, other.first), end: min(@end, other.end) }
}

// The columns in which a part has to keep up the pattern, which are those of any panel. It may
// leave the other half a repeat that's all past that half's neck edge. `knitter` sees the whole
// piece.
pub fn share_of(knitter: Knitter, part: Part, row: Int) -> Columns {
  if is_as_told(knitter, row) { return Columns { first: 0, end: 0 } }
  (first, end) = knitter.panel() else return Columns {}
  panel = Columns { first, end }
  if part == :whole { return panel }
  other = knitter.at(if part == :right_half { :left_half } else { :right_half })
  if other.count_after(row - 1) == 0 { return panel }
  overlap = knitter.widest() - 1
  if part == :right_half {
    return panel.within(Columns { end: other.from - other.moved(:right, row - 1) + overlap })
  }

  panel.within(Columns { first: other.to + other.moved(:left, row - 1) - overlap })
}

// Until a slip is made up, a row has the repeats that she was told before, and not all that fit.
// make_ups.tests checks which those are.
fn is_as_told(knitter: Knitter, row: Int) -> Bool {
  knitter.make_ups.any(it => it.missed.row <= row < it.row or (row == it.row and widens(it.missed)))
}

// She'll excuse the edge stitches, those of the largest decrease so far, even if she missed it, and
// the extra ones that she still has to decrease. An increase is an excuse only beside a decrease,
// or in its own row if that has other shaping at its edge. With no edge stitches, it excuses one.
fn near_edge(knitter: Knitter, edge: Edge, row: Int) -> Int {
  Knitter { plan, jobs, make_ups, .. } = knitter
  var tapered = List.filled(row + 1, 0), outermost = 0
  for job in jobs + make_ups.map(it => it.missed) {
    if not is_taper(job) or job.edge != edge or job.row > row { continue }
    is_crowded =
      knitter.decreased(edge, job.row) > 0 or (job.row == row and knitter.has_two_kinds(edge, row))
    if job.action == :decrease or is_crowded {
      tapered[job.row] += job.stitches
    } else if job.row < row and plan.edge_stitches == 0 {
      outermost = 1
    }
  }

  // With no edge stitches, the one that's left from binding off pushes the decreases inward.
  for at in 1..=row {
    binds_off = jobs.any(job => job.action == :bind_off and job.edge == edge and job.row == at)
    if binds_off and tapered[at] > 0 and plan.edge_stitches == 0 { tapered[at] += 1 }
  }

  owed = make_ups.filter(it => it.missed.row <= row < it.row).map(it => it.missed)
  extra = owed.filter(job => job.edge == edge and not widens(job)).sum(job => job.stitches)
  plan.edge_stitches + max(outermost, tapered.max() else 0) + extra
}

// Where an edge would be without the stitches that this row adds.
fn least_moved(knitter: Knitter, edge: Edge, row: Int) -> Int {
  min(knitter.moved(edge, row - 1) - knitter.decreased(edge, row), knitter.moved(edge, row))
}

fn scar(knitter: Knitter, edge: Edge, column: Int, row: Int) -> Scar {
  owed = knitter.make_ups.filter(
    it => it.missed.edge == edge and widens(it.missed) and it.missed.row < row
  )
  Scar { edge, column, made_up_in: owed.map(it => it.row).max() else 0 }
}
