// The decreases and increases at one edge of one row, and the steps that make them.
import ./needle { Edge }
import ./shaping { Change, total }
import ./step { Step, add, are_workable, has_no_repeat, made_by, used_by }

// `looped` is how many of the increases are backward loops.
pub data Taper { edge: Edge, fewer: Int, more: Int, looped: Int = 0 }
  where fewer >= 0 and 0 <= looped <= more

pub fn Taper.at(edge: Edge, changes: [Change]) -> Taper {
  Taper { edge, fewer: total(changes, edge, :decrease), more: total(changes, edge, :increase) }
}

// Loops on the increases that this many plain stitches are too few for.
pub fn Taper.within(self, plain: Int) -> Taper { Taper { ..self, looped: max(0, @more - plain) } }

pub fn Taper.uses(self) -> Int { 2 * @fewer + @more - @looped }
pub fn Taper.growth(self) -> Int { @more - @fewer }

// The steps from the start of a row to its repeats.
pub fn Taper.inward(self, take begun: Step, edge_stitches: Int, plain: Int) -> List<Step> {
  proved require begun.is_sound() and edge_stitches >= 0 and plain >= 0
  claim are_workable(result)
  claim if begun is not :repeat(_, _) { has_no_repeat(result) }
  claim used_by(result) == begun.uses() + edge_stitches + @uses() + plain
  claim made_by(result) == begun.makes() + edge_stitches + @uses() + @growth() + plain

  var steps = List<Step>()
  add(edit steps, begun)
  add(edit steps, :loop_on(@edge, @looped))
  add(edit steps, :plain(edge_stitches))
  add(edit steps, :increase(@edge, @more - @looped))
  add(edit steps, :decrease(@edge, @fewer))
  add(edit steps, :plain(plain))
  steps
}

// The steps from the repeats to the end of a row.
pub fn Taper.outward(self, plain: Int, edge_stitches: Int) -> List<Step> {
  proved require edge_stitches >= 0 and plain >= 0
  claim are_workable(result) and has_no_repeat(result)
  claim used_by(result) == plain + @uses() + edge_stitches
  claim made_by(result) == plain + @uses() + @growth() + edge_stitches

  var steps = List<Step>()
  add(edit steps, :plain(plain))
  add(edit steps, :decrease(@edge, @fewer))
  add(edit steps, :increase(@edge, @more - @looped))
  add(edit steps, :plain(edge_stitches))
  add(edit steps, :loop_on(@edge, @looped))
  steps
}
