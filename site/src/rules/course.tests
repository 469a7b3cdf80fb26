import ./held { divide }
import ./margins { HeldMargins }
import ./needle { Edge, Needle }
import ./pieces { eyelet_repeat, eyelets_on_knit }
import ./shaping { Action }

// Eighteen stitches, parted in the middle of the second of their four repeats.
const halves = divide(Needle { right: 1, left: 17 }, 6)

const one_edge_stitch = HeldBounds(HeldMargins(1))

fn at_neck(edge: Edge, action: Action, stitches: Int) -> Change {
  Change { shaping_id: 1, row: 1, edge, action, stitches, at_neck: true }
}

fn worked(side: Side, before: Held, changes: List<Change>) -> Course {
  Course(side, before, changes, eyelets_on_knit(), one_edge_stitch, false)
}

test "each half has its own edge stitches and shaping, and the repeat between them turns plain" {
  course = worked(:right_side, halves, [at_neck(:right, :decrease, 1)])
  expect course.sections.map(section => section.row.steps()) == [
    [:plain(1), :repeat(eyelet_repeat(), 1), :plain(2)],
    [:plain(1), :decrease(:right, 1), :plain(3), :repeat(eyelet_repeat(), 1), :plain(1)],
  ]
  expect course.after == :halves(Needle { right: 1, left: 6 }, Needle { right: -7, left: 17 })
}

test "the left half is first on the wrong side, and the second half joins a ball when dividing" {
  course = Course(:wrong_side, halves, [], eyelets_on_knit(), one_edge_stitch, true)
  expect course.sections.map(it => (it.part, it.joins_ball))
    == [(:left_half, false), (:right_half, true)]
}

test "a half that's all bound off is left out, and can't be shaped again" {
  left = worked(:right_side, halves, [at_neck(:right, :bind_off, 11)]).after
  expect worked(each(Side.all), left, []).sections.map(it => it.part) == [:right_half]
  expect worked(:right_side, left, [at_neck(:right, :cast_on, 2)]) fails Shortage {
    part: :left_half,
  }
}

test "a half can't borrow the other's stitches" {
  expect worked(:wrong_side, halves, [at_neck(:left, :bind_off, 8)]) fails Shortage {
    part: :right_half,
  }
}
