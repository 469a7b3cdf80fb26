// A row as the lines of a checklist.
import ./course { Course, Section }
import ./plan { Plan }
import ./shaping { Action, Change }
import ./step { Step }
import ./stitch { Stitch }
import ./wording { shown_steps, stitches_of, write_step }

// `made` is how many stitches are on the right needle once the line has been worked.
pub data Line { step: Step, text: Text, note: Text, shaping_id: Int?, made: Int }

pub fn lines_of(section: Section, plan: Plan) -> List<Line> {
  row = section.row
  plain = plan.ground.stitch(row.side)
  var lines = List<Line>(), made = 0
  joining: List<Step> = if section.joins_ball { [:join_ball] } else { [] }
  for step in joining + shown_steps(row, plain) {
    made += step.makes()
    causes = row.changes.filter(change => is_cause(change, step))
    lines.push(Line {
      step,
      text: write_step(step, plain),
      note: note(step, names(causes, plan)),
      shaping_id: causes.first()?.shaping_id,
      made,
    })
  }

  lines
}

// The row as one sentence. Without the asides, it wouldn't seem to add up.
pub fn write_row(section: Section, plan: Plan) -> Text {
  parts = lines_of(section, plan).map(line => {
    match line.step {
      :bind_off(_, _) => "{line.text} (1 on the right needle)"
      :cast_on(_, _) => "{line.text} (and work them plain)"
      else => line.text
    }
  })

  parts.join(", ")
}

// The names of the instructions that these changes come from.
pub fn names(changes: [Change], plan: Plan) -> Text {
  involved =
    plan.instructions().filter(shaping => changes.any(change => change.shaping_id == shaping.id))
  involved.map(shaping => shaping.name).join(" and ")
}

pub data Term { key label: Text, meaning: Text }

const slip_back = Term {
  label: "slip 1 back",
  meaning: "after binding off, slip the stitch on the right needle back to the left, and begin the repeat with it",
}

const loop_on = Term {
  label: "loop on",
  meaning: "for each new stitch, put a backward loop of yarn on the right needle, using no stitch from the left",
}

// The stitches and steps in a row that may need explaining.
pub fn glossary(row: Course, plan: Plan) -> List<Term> {
  steps = row.sections.flat_map(section => section.row.steps())
  worked = steps.flat_map(step => stitches_of(step, plan.ground.stitch(row.side)))
  stitches = Stitch.all.filter(stitch => stitch is not :k | :p and worked.has(stitch))
  var terms = stitches.map(stitch => Term { label: stitch.label, meaning: stitch.meaning })
  if steps.any(step => step is :bind_off_and_slip(_, _)) { terms.push(slip_back) }
  if steps.any(step => step is :loop_on(_, _)) { terms.push(loop_on) }
  terms
}

fn is_cause(change: Change, step: Step) -> Bool {
  (edge, action) = match step {
    :join_ball | :plain(_) | :repeat(_, _) => return false
    :decrease(at, _) => (at, Action.decrease)
    :increase(at, _) | :loop_on(at, _) => (at, Action.increase)
    :cast_on(at, _) => (at, Action.cast_on)
    :bind_off(at, _) | :bind_off_and_slip(at, _) | :bind_off_all(at, _) => (at, Action.bind_off)
  }

  change.edge == edge and change.action == action
}

fn note(step: Step, causes: Str) -> Text {
  match step {
    :join_ball | :plain(_) | :repeat(_, _) => ""
    :decrease(_, count) | :bind_off_and_slip(_, count) | :bind_off_all(_, count) =>
      "{causes} −{count}"
    :increase(_, count) | :loop_on(_, count) => "{causes} +{count}"
    :cast_on(_, count) => "{causes} +{count}, and work them plain"
    :bind_off(_, count) => "{causes} −{count}, which leaves 1 on the right needle"
  }
}
