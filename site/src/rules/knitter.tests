// A model knitter, who knows nothing of how the guide works. She reads the words of each row and
// works them, stitch by stitch, on a needle whose stitches remember which column they stand in.
import ./guide { Guide }
import ./plan { Ground, Plan }
import ./needle { Side }
import ./shaping { Action, Edges, Shaping }
import ./wording { shown_steps, write_step }

// The repeats of six differ from row to row, so that a row out of turn would show.
const lace: List<Text> = ["k1, yo, ssk, k3", "p2, k4", "yo, sk2p, yo, k3", "p1, p2tog, yo, p3"]

data Needles { left: List<Int>, right: List<Int> = [], repeats_at: List<Int> = [] }

fn Needles.take_next(edit self, count: Int) -> List<Int> {
  taken: List<Int> = @left[..count]
  @left.remove_range(0, count)
  taken
}

fn times_in(words: Str) -> Int {
  if words.ends_with(" twice") { return 2 }
  (_, number) = (words.strip_suffix(" times") else return 1).cut_last(' ')
  number?.to_int() else panic("no number before `times`")
}

fn number_after(words: Str, prefix: Str) -> Int? { (try words.strip_prefix(prefix)).to_int() }

// Shaping leaves stitches that stand in no column until the fabric settles.
const unsettled = 1_000_000

fn Needles.work(edit self, words: Str, repeat: Str) {
  if words.starts_with("[") {
    expect words.starts_with("[{repeat}]")
    for _ in 0..times_in(words) {
      @repeats_at.push(@right.size)
      columns = @take_next(6)
      @right.extend(columns)
    }

    return
  }

  (used, made) = if number_after(words, "bind off the last ") is some(count) {
    (count, 0)
  } else if number_after(words, "bind off ") is some(count) {
    (count + 1, 1)
  } else if number_after(words, "cast on ") is some(count) {
    (0, count)
  } else if words[1..].to_int() is some(count) {
    (count, count)
  } else if words[1..].starts_with("fb") {
    (times_in(words), 2 * times_in(words))
  } else {
    (2 * times_in(words), times_in(words))
  }

  _ = @take_next(used)
  @right.grow_by(made, unsettled)
}

// How far the instructions have moved an edge outward by the end of a row.
fn moved(plan: Plan, edge: Edges, row: Int) -> Int {
  var total = 0
  for shaping in plan.shapings {
    if shaping.edges != edge and shaping.edges != :both { continue }
    for time in 0..shaping.times {
      var due = shaping.first_row + time * shaping.interval
      starts_at_right = (due % 2 == 1) == (plan.first_side == :right_side)
      if shaping.action is :bind_off | :cast_on and starts_at_right != (edge == :right) { due += 1 }
      if due > row { continue }
      total += if shaping.action is :increase | :cast_on {
        shaping.stitches
      } else {
        -shaping.stitches
      }
    }
  }

  total
}

// The columns that should be on the needle after a row, from the right edge.
fn columns_after(plan: Plan, row: Int) -> List<Int> {
  first = -moved(plan, :right, row)
  List.filled_by(plan.stitches + moved(plan, :left, row) - first, i => first + i)
}

fn knit(plan: Plan, repeat_column: Int) {
  for index, row in Guide(plan).rows {
    is_turned = (index % 2 == 0) != (plan.first_side == :right_side)
    var needles = Needles { left: columns_after(plan, index) }
    var wanted = columns_after(plan, index + 1)
    if is_turned {
      needles.left.reverse()
      wanted.reverse()
    }

    plain = plan.ground.stitch(row.side)
    for step in shown_steps(row, plain) { needles.work(write_step(step, plain), lace[index % 4]) }
    expect needles.left.is_empty() and needles.right.size == wanted.size
    for at in needles.repeats_at {
      expect needles.right[at..at + 6] == wanted[at..at + 6]
      expect (min(wanted[at], wanted[at + 5]) - repeat_column) % 6 == 0
    }
  }
}

type Few = Int where 1 <= it <= 5

data Instruction {
  action: Action,
  edges: Edges,
  stitches: Few,
  first_row: Few,
  interval: Few,
  times: Few,
}

test "following the words uses every stitch, moves each edge as asked, and stacks the repeats" (
  instructions: List<Instruction>,
  extra: u8,
  border: Few,
  start: Few,
  first_side: Side,
  ground: Ground,
) {
  shapings = List.filled_by(min(instructions.size, 4), id => {
    Instruction { action, edges, stitches, first_row, interval, times } = instructions[id]
    Shaping { id, name: "", action, edges, stitches, first_row, interval, times }
  })

  plan = Plan {
    stitches: 1 + Int(extra),
    rows: 12,
    first_side,
    edge_stitches: border - 1,
    ground,
    pattern: lace.join("\n"),
    repeat_start: start,
    shapings,
  }

  knit(plan, start - 1)
}
