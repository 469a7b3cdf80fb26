// Small types for generated tests to draw, and the shaping that's made from them.
import ./plan { Plan }
import ./shaping { Action, Edges, Shaping }

pub type Few = Int where 1 <= it <= 5
pub type UpToThree = Int where 0 <= it <= 3
pub type UpToTwelve = Int where 0 <= it <= 12

pub type OuterEdges = Edges where not it.at_neck

pub data Instruction {
  action: Action,
  edges: OuterEdges,
  stitches: Few,
  first_row: Few,
  interval: Few,
  times: Few,
}

fn Instruction.as_shaping(self, id: Int) -> Shaping {
  Instruction { action, edges, stitches, first_row, interval, times } = self
  Shaping { id, name: "", action, edges, stitches, first_row, interval, times }
}

pub fn add_outer_shaping(edit plan: Plan, instructions: [Instruction]) {
  for it in instructions { plan.put(it.as_shaping(plan.unused_id())) }
}

// An instruction's first row picks how many rows after the division it begins. A neck that's shaped
// in the row before it is a snag.
pub table NeckTiming | delays: List<Int> {
  after_division     | [1, 2, 3, 4, 5]
  around_division    | [0, 1, 2, 3, -1]
}

table neck_edges(edges: Edges) -> Edges {
  :right => :right_neck
  :left  => :left_neck
  else   => :both_necks
}

pub fn add_neck_shaping(edit plan: Plan, instructions: [Instruction], timing: NeckTiming) {
  dividing_row = plan.division?.row else panic("the plan has no neck")
  for it in instructions {
    first_row = max(1, dividing_row + timing.delays[it.first_row - 1])
    plan.put(Shaping { ..it.as_shaping(plan.unused_id()), edges: neck_edges(it.edges), first_row })
  }
}
