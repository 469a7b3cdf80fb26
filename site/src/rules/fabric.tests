import ./guide { Guide }
import ./pieces { lace_pullover }
import ./plan { Plan }
import ./shaping { Shaping }

table symbol(look: Look) -> u8 {
  :smooth      => 'v'
  :bump        => '-'
  :hole        => 'o'
  :leans_left  => '<'
  :leans_right => '>'
  else         => '?'
}

// The last row is on top, and the marker is one stitch in from the right.
fn chart(plan: Plan) -> List<Text> {
  Guide(plan).rows.reversed().map(row => {
    var line = List.filled(plan.stitches, u8(32))
    for mark in marks(row.sections[0].row, plan.ground.stitch(row.side)) {
      line[mark.x + plan.stitches - 1] = symbol(mark.look)
    }

    line.utf8_lossy()
  })
}

test "eyelets and ridges stay in their columns as both edges move in" {
  shapings: List<Shaping> = [
    Shaping { id: 1, name: "Armhole", edges: :right, first_row: 3, times: 2 },
    Shaping { id: 2, name: "Neck", action: :bind_off, stitches: 2, edges: :left, first_row: 4 },
  ]
  expect chart(Plan { stitches: 14, rows: 5, pattern: "k2, yo, k2tog\np3, k1", shapings }) == [
    "  vvv>ovvv<v  ",
    "  vvvvvv-vvvv ",
    "v>ovv>ovvvv<v ",
    "vvvv-vvv-vvv-v",
    "v>ovv>ovv>ovvv",
  ]
}

test "a loop is drawn at its edge, and a stitch that's slipped back only in its repeat" {
  shapings: List<Shaping> = [
    Shaping { id: 1, name: "Step", action: :bind_off, stitches: 5, edges: :both, first_row: 1 },
    Shaping { id: 2, name: "Flare", action: :increase, stitches: 2, edges: :both, first_row: 3 },
  ]
  pattern = "k2, yo, k2tog\np3, k1"
  expect chart(Plan { stitches: 18, rows: 3, edge_stitches: 0, pattern, shapings }) == [
    "   vv>ovv>ovvvv   ",
    "     vvv-vvv-     ",
    "v>ovv>ovv>ovv     ",
  ]
}

// Where a row's eyelets are.
fn holes(guide: Guide, number: Int) -> List<Int> {
  found = guide.rows[number - 1].sections.flat_map(section => marks(section.row, :k))
  found.filter(mark => mark.look == :hole).map(mark => mark.x)
}

test "the diamonds run straight up into both shoulders" {
  guide = Guide(lace_pullover())
  for number in 25..=63 by 2 {
    below = holes(guide, (number - 1) % 8 + 1)
    expect holes(guide, number).all(x => below.has(x))
    expect guide.rows[number - 1].sections.all(section => section.row.repeats >= 2)
  }
}
