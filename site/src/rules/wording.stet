// Puts rows and shaping instructions into a knitter's words.
import ./clash { Clash, Label }
import ./division { Division }
import ./guide { Guide }
import ./held { Part }
import ./needle { Edge, Side, max_rows, max_stitches }
import ./notation { with_times, write_run, write_stitches }
import ./panel { Panel, RepeatCount }
import ./plan { Plan }
import ./row { Row }
import ./shaping { Change, Shaping }
import ./step { Step, add, are_workable, made_by, used_by }
import ./stitch { Stitch }

// The steps as they're shown. A repeat of nothing but plain stitches joins its neighbors, so that a
// row reads "p40" and not "p1, p38, p1".
pub fn shown_steps(row: Row, plain: Stitch) -> List<Step> {
  claim used_by(result) == row.before.count() and made_by(result) == row.after.count()
  claim are_workable(result)
  claim if row.repeats > 0 and row.repeat.stitches.any(stitch => stitch != plain) {
    result == row.opening + [Step.repeat(row.repeat, row.repeats)] + row.closing
  }

  steps = row.steps()
  if not row.repeat.is_all(plain) { return steps }
  var joined = List<Step>()
  for at, step in steps {
    invariant used_by(joined) == used_by(steps[..at]) and made_by(joined) == made_by(steps[..at])

    add(edit joined, if step is :repeat(_, _) { :plain(step.uses()) } else { step })
  }

  joined
}

// A decrease leans the way that its edge slopes.
table decrease_stitch(edge: Edge, plain: Stitch) -> Stitch {
  :right | :p => :ssp
  :right | _  => :ssk
  :left  | :p => :p2tog
  :left  | _  => :k2tog
}

// The stitches that a step works, as many times over as its count. A loop passes for a plain one.
pub fn stitches_of(step: Step, plain: Stitch) -> List<Stitch> {
  match step {
    :join_ball => []
    :plain(_) | :loop_on(_, _) | :cast_on(_, _) => [plain]
    :bind_off(_, _) | :bind_off_and_slip(_, _) | :bind_off_all(_, _) => [plain]
    :repeat(repeat, _) => repeat.stitches
    :decrease(edge, _) => [decrease_stitch(edge, plain)]
    :increase(_, _) => [if plain == :p { :pfb } else { :kfb }]
  }
}

pub fn write_step(step: Step, plain: Stitch) -> Text {
  stitches = stitches_of(step, plain)
  match step {
    :join_ball => "join a second ball"
    :loop_on(_, count) => "loop on {count}"
    :cast_on(_, count) => "cast on {count}"
    :bind_off(_, count) => "bind off {count}"
    :bind_off_and_slip(_, count) => "bind off {count} and slip 1 back"
    :bind_off_all(_, count) => "bind off the last {count}"
    :repeat(_, times) if stitches.any(stitch => stitch != stitches[0]) => {
      group = "[{write_stitches(stitches)}]"
      if times == 1 { "{group} once" } else { with_times(group, times) }
    }
    :plain(count) | :repeat(_, count) | :decrease(_, count) | :increase(_, count) =>
      write_run(stitches[0], count * stitches.size)
  }
}

pub fn write_shaping(shaping: Shaping) -> Text {
  what = "{shaping.action.label} {write_count(shaping.stitches)} at {shaping.edges.label}"
  if shaping.times == 1 { return "{what} in row {shaping.first_row}." }
  which = if shaping.interval == 1 { "row" } else { "{ordinal(shaping.interval)} row" }
  "{with_times("{what} every {which},", shaping.times)}, from row {shaping.first_row}."
}

pub fn write_division(division: Division, starting: Int) -> Text {
  parting = match division.stitches {
    0 => "at the center"
    1 => "and bind off the center stitch"
    else => "and bind off the center {division.stitches} stitches"
  }

  what = "In row {division.row}, join a second ball {parting}. Then work both halves at once."
  if (starting - division.stitches) % 2 == 0 { return what }
  "{what} The odd stitch goes to {write_part(if division.is_mirrored { :right_half } else { :left_half })}."
}

pub fn write_edge(change: Change) -> Text {
  if not change.at_neck { return "{change.edge.name} edge" }
  if change.edge == :left { "right half's neck edge" } else { "left half's neck edge" }
}

// Why the guide stops short, if it does.
pub fn write_snag(guide: Guide) -> Text? {
  (row, left) = (guide.rows.size + 1, guide.end().count())
  match try guide.snag {
    :unreadable(message) => message
    :clash(clash) => write_clash(clash, guide.plan)
    :misfit(panel) => write_misfit(panel, guide)
    :too_few(_) if left == 0 =>
      "Row {row - 1} binds off the last stitch, but {write_unfinished(guide)}."
    :too_few(:whole) =>
      "The shaping in row {row} needs more stitches than the {left} on the needle."
    :too_few(half) => {
      own = guide.next_needle().of(half).count() - guide.plan.neck_in(row, half)
      if own == 0 {
        return "Row {row} shapes {write_part(half)}, which is already all bound off."
      }

      "The shaping in row {row} needs more stitches than the {own} in {write_part(half)}."
    }
    :too_many =>
      "Row {row} would leave more than {max_stitches} stitches, which is this guide's limit."
    :too_long => "The shaping runs past row {max_rows}, which is this guide's limit."
    :no_neck if guide.plan.division is some(division) =>
      "Row {row} shapes a neck edge, but the piece isn't divided until row {division.row}."
    :no_neck => "Row {row} shapes a neck edge, but the piece isn't divided."
    :empty_half(half) => "Dividing in row {row} would leave {write_part(half)} with no stitches."
  }
}

// What's still to do, though no stitches are left.
fn write_unfinished(guide: Guide) -> Text {
  if guide.plan.division is none { return "there is still shaping to come" }
  if guide.end() is :whole(_) { return "the piece is still to be divided" }
  to_come = guide.changes.filter(change => change.row > guide.rows.size)
  halves = guide.end().parts(:right_side).filter(half => to_come.any(change => half.has(change)))
  "there is still shaping to come for {halves.map(write_part).join(" and ")}"
}

pub fn write_part(part: Part) -> Text { "the {part.label.lower_ascii()}" }

const odd_length_advice = "With an odd number of lines, the repeat would change sides the second time round. Add a line to make the number even."

fn write_clash(clash: Clash, plan: Plan) -> Text {
  match clash {
    :out_of_step(label) => {
      parity = if plan.first_pattern_row % 2 == 1 { "even" } else { "odd" }
      "{write_label(label)}, but would fall on the {write_side(label.side.opposite())}. "
        + "Set “Row 1 is on the” to {plan.first_side.opposite().label}, "
        + "or “Begin at pattern row” to an {parity} number."
    }
    :odd_length(label) => "{write_label(label)}. {odd_length_advice}"
    :cannot_alternate(first, second, is_odd_length) => {
      advice = "{write_label(first)}, and row {second.line} for the {write_side(second.side)}, "
        + "so the labels can't alternate. "
        + "Correct one of them, or add any row that's missing between them."
      if is_odd_length { "{advice} {odd_length_advice}" } else { advice }
    }
  }
}

fn write_label(label: Label) -> Text {
  "Pattern row {label.line} is labeled for the {write_side(label.side)}"
}

fn write_side(side: Side) -> Text { side.label.lower_ascii() }

fn write_misfit(panel: Panel, guide: Guide) -> Text {
  plan = guide.plan
  wide = "The panel is {write_count(panel.width())} wide"
  room = max(0, plan.stitches - 2 * plan.edge_stitches)
  if plan.repeat_start is some(stitch) and panel.width() <= room {
    (first, last) = (plan.edge_stitches + 1, plan.edge_stitches + 1 + room - panel.width())
    choice = if first == last { "{first}" } else { "a number from {first} to {last}" }
    return "{wide}, and from stitch {stitch} it wouldn't lie between the edge stitches. "
      + "Set “A repeat begins at stitch” to {choice}, or empty it to center the panel."
  }

  too_wide = "{wide}, but there's room for {room} between the edge stitches."
  most = RepeatCount.of(room / panel.repeat_width)
    else return "{too_wide} Even one repeat won't fit, so raise “Starting stitches”, or use a narrower stitch pattern."
  advice = "{too_wide} Set “Repeats across” to {most}{if most > 1 { " or fewer" } else { "" }}"
  start = Plan { ..plan, repeats_across: most }.start(guide.pattern)
  if Panel { ..panel, repeats: most }.fits(start, plan.edge_stitches) { return "{advice}." }

  "{advice}, and empty “A repeat begins at stitch” to center the panel."
}

// Of a long list, only the first rows and the last are named.
pub fn write_rows(rows: [Int]) -> Text {
  require not rows.is_empty()

  last = rows[rows.size - 1]
  others = rows[..rows.size - 1].map(row => "{row}")
  match others.size {
    0 => "row {last}"
    1..=11 => "rows {others.join(", ")} and {last}"
    else => "rows {others[..4].join(", ")} and so on to {last}"
  }
}

pub fn write_count(stitches: Int) -> Text { stitches.with_noun("stitch", "stitches") }

fn ordinal(number: Int) -> Text {
  suffix = match number % 10 {
    _ if 11 <= number % 100 <= 13 => "th"
    1 => "st"
    2 => "nd"
    3 => "rd"
    else => "th"
  }

  "{number}{suffix}"
}
