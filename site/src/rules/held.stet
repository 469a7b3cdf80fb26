// All that's held on the needle, which is in one part until it's divided for the neck.
import ./needle { Edge, Needle, Side }
import ./shaping { Change, growth_of }

// The stitches that are worked with one ball. `neck` is which of their edges is at the neck.
pub table Part | label: Str    | neck: Edge? {
  whole        | "Whole piece" | none
  right_half   | "Right half"  | :left
  left_half    | "Left half"   | :right
}

// Whether the change is at one of this part's two edges.
pub fn Part.has(self, change: Change) -> Bool {
  claim result == match self {
    :whole => not change.at_neck
    :right_half => change.edge == if change.at_neck { Edge.left } else { :right }
    :left_half => change.edge == if change.at_neck { Edge.right } else { :left }
  }

  change.at_neck == (@neck == change.edge)
}

pub spec fn Part.share(self, changes: [Change]) -> Int {
  growth_of(changes.filter(change => @has(change)))
}

// Each change is in just one half, and all but the neck's are in the whole.
pub proof fn parts_add_up(changes: [Change]) {
  claim Part.right_half.share(changes) + Part.left_half.share(changes) == growth_of(changes)
  claim if changes.all(change => not change.at_neck) {
    Part.whole.share(changes) == growth_of(changes)
  }
}

pub table halves_in_order(side: Side) -> (Part, Part) {
  :right_side => (:right_half, :left_half)
  :wrong_side => (:left_half, :right_half)
}

// Both halves are measured from the one marker, which keeps their repeats in the old columns.
pub type Held = whole(Needle) | halves(right: Needle, left: Needle)

pub fn Held.count(self) -> Int {
  match self {
    :whole(needle) => needle.count()
    :halves(right, left) => right.count() + left.count()
  }
}

// The same count for proofs, where it can't overflow.
pub spec fn Held.total(self) -> Int {
  match self {
    :whole(needle) => needle.right + needle.left
    :halves(right, left) => right.right + right.left + left.right + left.left
  }
}

// In the order that they're worked.
pub fn Held.parts(self, side: Side) -> List<Part> {
  (first, second) = halves_in_order(side)
  if self is :whole(_) { [:whole] } else { [first, second] }
}

// Until it's divided, either half stands for the whole. After that, the whole spans the gap.
pub fn Held.of(self, part: Part) -> Needle {
  match (self, part) {
    (:whole(needle), _) => needle
    (:halves(right, _), :right_half) => right
    (:halves(_, left), :left_half) => left
    (:halves(right, left), :whole) => Needle { right: right.right, left: left.left }
  }
}

pub fn Held.replacing(self, part: Part, needle: Needle) -> Held {
  match part {
    :whole => :whole(needle)
    :right_half => :halves(needle, @of(:left_half))
    :left_half => :halves(@of(:right_half), needle)
  }
}

// Parts the needle `at` stitches to the left of the marker.
pub fn divide(needle: Needle, at: Int) -> Held {
  :halves(Needle { ..needle, left: at }, Needle { ..needle, right: -at })
}
