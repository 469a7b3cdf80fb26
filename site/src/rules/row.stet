// Merges all the shaping that's due in one row with that row of the stitch pattern.
import ./bounds { Bounds }
import ./flank { Flank }
import ./needle { Edge, Needle, Side }
import ./repeat { Repeat, Stitching, fit }
import ./shaping { Change, total }
import ./step { Step, add, are_workable, has_no_repeat, made_by, used_by }

// A row is the steps before its repeats, the repeats, and the steps after them.
pub type Row {
  pub readonly side: Side,
  pub readonly changes: List<Change>,
  pub readonly before: Needle,
  pub readonly after: Needle,
  pub readonly opening: List<Step>,
  pub readonly repeat: Repeat,
  pub readonly repeats: Int,
  pub readonly closing: List<Step>,
}
  claim are_workable(@opening) and @repeats >= 0 and are_workable(@closing)
  claim has_no_repeat(@opening) and has_no_repeat(@closing)
  claim used_by(@opening) + @repeats * @repeat.width + used_by(@closing) == @before.count()
  claim made_by(@opening) + @repeats * @repeat.width + made_by(@closing) == @after.count()
  // Each edge moves by all that the row's changes ask of it.
  claim @after.reach(@side.first_edge) - @before.reach(@side.first_edge)
    == total(@changes, @side.first_edge, :increase)
      - total(@changes, @side.first_edge, :decrease)
      + total(@changes, @side.first_edge, :cast_on)
      - total(@changes, @side.first_edge, :bind_off)
  claim @after.reach(@side.last_edge) - @before.reach(@side.last_edge)
    == total(@changes, @side.last_edge, :increase) - total(@changes, @side.last_edge, :decrease)
  // The repeats begin a whole number of repeats from the marker, on both needles.
  claim @repeats == 0
    or (@before.reach(@side.first_edge) - used_by(@opening)).floor_mod(@repeat.width) == 0
  claim @before.reach(@side.first_edge) - used_by(@opening)
    == @after.reach(@side.first_edge) - made_by(@opening)

// Whether this many stitches at an edge are outside the repeats, both before the row and after it.
pub spec fn Row.keeps_clear(self, edge: Edge, edge_stitches: Int) -> Bool {
  steps = if edge == @side.first_edge { @opening } else { @closing }
  @repeats == 0 or min(used_by(steps), made_by(steps)) >= edge_stitches
}

pub spec fn Row.keeps_out_of(self, bounds: Bounds) -> Bool {
  @repeats == 0
    or (used_by(@opening) >= bounds.at(@side.first_edge).plain
      and used_by(@closing) >= bounds.at(@side.last_edge).plain)
}

// Whether the repeats are all among this many stitches to the left of the marker.
pub spec fn Row.keeps_within(self, width: Int) -> Bool {
  on_right = used_by(if @side == :right_side { @opening } else { @closing })
  @repeats == 0 or 0 <= on_right - @before.right <= width - @repeats * @repeat.width
}

// Whether the repeats begin and end a whole number of these widths from the marker.
pub spec fn Row.lines_up_with(self, width: Int) -> Bool {
  @repeats == 0
    or ((@before.reach(@side.first_edge) - used_by(@opening)).floor_mod(width) == 0
      and (@repeats * @repeat.width).floor_mod(width) == 0)
}

// Whether a repeat is worked in a column. Those are counted from 0, leftward from the marker.
pub spec fn Row.has_repeat_in(self, column: Int) -> Bool {
  on_right = used_by(if @side == :right_side { @opening } else { @closing })
  on_right <= @before.right + column < on_right + @repeats * @repeat.width
}

// The first column of the repeats, and the one after their last.
pub fn Row.columns(self) -> (Int, Int) {
  claim every column: Int { @has_repeat_in(column) == (result.0 <= column < result.1) }

  on_right = (if @side == :right_side { @opening } else { @closing }).sum(step => step.uses())
  first = on_right - @before.right
  (first, first + @repeats * @repeat.width)
}

// How many of a needle's stitches lie to the right of these repeats, and to their left. One is
// below zero if that edge has cut into them.
pub fn Row.beside_repeats(self, needle: Needle) -> (Int, Int) {
  (first, end) = @columns()
  (needle.right + first, needle.left - end)
}

pub data TooFewStitches {}

pub fn Row.new(
  side: Side,
  before: Needle,
  take changes: List<Change>,
  stitching: Stitching,
  bounds: Bounds,
) -> Row {
  spec widest = stitching.widest
  claim if succeeds {
    result.side == side
      and result.before == before
      and result.changes == changes
      and result.repeat == stitching.repeat
      and result.lines_up_with(widest)
  }

  // A row is refused just if its shaping alone, with no edge stitches, needs more than there are.
  claim succeeds == has_room(before.count(), changes, side)
  claim if fails {
    shaping_width(changes, side.first_edge, 0) + shaping_width(changes, side.last_edge, 0)
      > before.count()
  }

  // Beyond its bound, or what its shaping takes up, an edge has less than one repeat in plain.
  claim if succeeds {
    used_by(result.opening) < shaping_or_bound(changes, side.first_edge, bounds) + widest
      and used_by(result.closing) < shaping_or_bound(changes, side.last_edge, bounds) + widest
  }

  // The repeats reach as near to each edge as they may.
  spec is_patterned = stitching.repeat.stitches.any(stitch => stitch != stitching.plain)
  spec first_barred = barred_to_repeats(old changes, side.first_edge, bounds, is_patterned)
  spec last_barred = barred_to_repeats(old changes, side.last_edge, bounds, is_patterned)
  claim if succeeds and result.repeats > 0 {
    used_by(result.opening) < first_barred + widest
      and used_by(result.closing) < last_barred + widest
  }

  // No repeat passes a bound, or makes one of the edge stitches.
  claim if succeeds and result.repeats > 0 {
    used_by(result.opening) >= bounds.at(side.first_edge).plain
      and used_by(result.closing) >= bounds.at(side.last_edge).plain
      and made_by(result.opening)
        >= bounds.at(side.first_edge).fewest_edge_stitches()
          + total(changes, side.first_edge, :decrease)
      and made_by(result.closing)
        >= bounds.at(side.last_edge).fewest_edge_stitches()
          + total(changes, side.last_edge, :decrease)
  }

  // A row goes without repeats only if the first one that could begin has no room to end.
  claim if succeeds and result.repeats == 0 {
    first_barred + (before.reach(side.first_edge) - first_barred).floor_mod(widest) + widest
      > before.count() - last_barred
  }

  Stitching { repeat, plain, .. } = stitching
  begun = beginning(side.first_edge, changes, before.count())
  has_pattern = not repeat.is_all(plain)
  var first = Flank(side.first_edge, begun, changes, bounds, has_pattern)
  var last = Flank(side.last_edge, :plain(0), changes, bounds, has_pattern)
  if first.uses() + last.uses() > before.count() { fail TooFewStitches {} }

  // The repeats have first call on the stitches. A shorter line is fitted as if it had been typed
  // out to the widest one's width.
  room = max(0, before.count() - first.clearance - last.clearance)
  middle = fit(room, before.reach(side.first_edge) - first.clearance, stitching.widest)
  repeats = middle.repeats * (stitching.widest / repeat.width)
  before_repeats = first.clearance + middle.before
  if repeats > 0 {
    first.squeeze_into(before_repeats)
    last.squeeze_into(last.clearance + middle.after)
  }

  // The rest are plain. They go to the edge stitches, and then to the gaps beside the repeats.
  var spare = before.count() - first.uses() - repeats * repeat.width - last.uses()
  first.edge_stitches = set_aside(edit spare, first.edge_stitches)
  last.edge_stitches = set_aside(edit spare, last.edge_stitches)
  gap = set_aside(edit spare, before_repeats - first.uses() - first.edge_stitches)

  opening = first.taper.inward(first.outermost, first.edge_stitches, gap)
  closing = last.taper.outward(spare, last.edge_stitches)
  after = before.grown(side.first_edge, first.growth()).grown(side.last_edge, last.growth())
  Row { side, changes, before, after, opening, repeat, repeats, closing }
}

// The casting on or binding off that begins a row, where the two cancel out. It's an empty step if
// there is none.
fn beginning(edge: Edge, changes: [Change], on_needle: Int) -> Step {
  added = total(changes, edge, :cast_on) - total(changes, edge, :bind_off)
  if added >= 0 { return :cast_on(edge, added) }
  if -added == on_needle { :bind_off_all(edge, on_needle) } else { :bind_off(edge, -added) }
}

// Takes as many of the wanted stitches as can be spared.
fn set_aside(edit spare: Int, wanted: Int) -> Int {
  taken = min(max(wanted, 0), spare)
  spare -= taken
  taken
}

// A decrease needs two stitches, and an increase one, even if it's looped on. Binding off needs one
// more than it takes away, unless it takes them all.
pub spec fn has_room(on_needle: Int, changes: [Change], side: Side) -> Bool {
  (first, last) = (side.first_edge, side.last_edge)
  fewer = total(changes, first, :decrease) + total(changes, last, :decrease)
  more = total(changes, first, :increase) + total(changes, last, :increase)
  bound_off = max(0, total(changes, first, :bind_off) - total(changes, first, :cast_on))
  kept = if 0 < bound_off < on_needle { 1 } else { 0 }
  bound_off + kept + 2 * fewer + more <= on_needle
}

// The stitches that an edge's shaping and its edge stitches take up, if nothing is looped on or
// slipped back.
spec fn shaping_width(changes: [Change], edge: Edge, edge_stitches: Int) -> Int {
  bound_off = total(changes, edge, :bind_off)
  outside = if bound_off > 0 { bound_off + max(edge_stitches, 1) } else { edge_stitches }
  outside + 2 * total(changes, edge, :decrease) + total(changes, edge, :increase)
}

// That width with all of the edge stitches, or the bound if it's wider. This is the most that an
// edge needs, even in a row that has no repeat to give way to.
spec fn shaping_or_bound(changes: [Change], edge: Edge, bounds: Bounds) -> Int {
  max(shaping_width(changes, edge, bounds.at(edge).edge_stitches), bounds.at(edge).plain)
}

// What an edge still needs once it has given way to a repeat. It does without any edge stitches
// that it lacks. Binding off or increasing, by itself, costs a pattern only the stitches that are
// bound off or become edge stitches.
spec fn barred_to_repeats(
  changes: [Change],
  edge: Edge,
  bounds: Bounds,
  is_patterned: Bool,
) -> Int {
  bound = bounds.at(edge)
  bound_off = total(changes, edge, :bind_off)
  is_alone = total(changes, edge, :decrease) + total(changes, edge, :cast_on) == 0
    and min(bound_off, total(changes, edge, :increase)) == 0
  if is_patterned and is_alone {
    return max(bound_off + bound.fewest_edge_stitches(), bound.plain)
  }

  max(shaping_width(changes, edge, bound.fewest_edge_stitches()), bound.plain)
}

// The whole row, in the order that it's worked.
pub fn Row.steps(self) -> List<Step> {
  claim used_by(result) == @before.count() and made_by(result) == @after.count()
  claim are_workable(result)
  claim if @repeats > 0 {
    result == @opening + [Step.repeat(@repeat, @repeats)] + @closing
  }

  if @repeats > 0 {
    return @opening + [Step.repeat(@repeat, @repeats)] + @closing
  }

  var steps = @opening
  for at, step in @closing {
    invariant used_by(steps) == used_by(@opening) + @closing[..at].sum(done => done.uses())
    invariant made_by(steps) == made_by(@opening) + @closing[..at].sum(done => done.makes())

    add(edit steps, step)
  }

  steps
}
