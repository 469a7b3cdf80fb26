// Merges all the shaping that's due in one row with that row of the stitch pattern.
import ./bounds { Bounds }
import ./needle { Edge, Needle, Side }
import ./repeat { Repeat, fit }
import ./shaping { Change, total }
import ./step { Step, add, are_workable, has_no_repeat, made_by, used_by }
import ./stitch { Stitch }
import ./taper { Taper }

// A row is the steps before its repeats, the repeats, and the steps after them.
pub type Row {
  pub readonly side: Side,
  pub readonly changes: List<Change>,
  pub readonly before: Needle,
  pub readonly after: Needle,
  pub readonly opening: List<Step>,
  pub readonly repeat: Repeat,
  pub readonly repeats: Int,
  pub readonly closing: List<Step>,
}
  claim are_workable(@opening) and @repeats >= 0 and are_workable(@closing)
  claim has_no_repeat(@opening) and has_no_repeat(@closing)
  claim used_by(@opening) + @repeats * @repeat.width + used_by(@closing) == @before.count()
  claim made_by(@opening) + @repeats * @repeat.width + made_by(@closing) == @after.count()
  // Each edge moves by all that the row's changes ask of it.
  claim @after.reach(@side.first_edge) - @before.reach(@side.first_edge)
    == total(@changes, @side.first_edge, :increase)
      - total(@changes, @side.first_edge, :decrease)
      + total(@changes, @side.first_edge, :cast_on)
      - total(@changes, @side.first_edge, :bind_off)
  claim @after.reach(@side.last_edge) - @before.reach(@side.last_edge)
    == total(@changes, @side.last_edge, :increase) - total(@changes, @side.last_edge, :decrease)
  // The repeats begin a whole number of repeats from the marker, on both needles.
  claim @repeats == 0
    or (@before.reach(@side.first_edge) - used_by(@opening)).floor_mod(@repeat.width) == 0
  claim @before.reach(@side.first_edge) - used_by(@opening)
    == @after.reach(@side.first_edge) - made_by(@opening)

// Whether this many stitches at an edge are outside the repeats, both before the row and after it.
pub spec fn Row.keeps_clear(self, edge: Edge, edge_stitches: Int) -> Bool {
  steps = if edge == @side.first_edge { @opening } else { @closing }
  @repeats == 0 or min(used_by(steps), made_by(steps)) >= edge_stitches
}

pub spec fn Row.keeps_out_of(self, bounds: Bounds) -> Bool {
  @repeats == 0
    or (used_by(@opening) >= bounds.at(@side.first_edge).plain
      and used_by(@closing) >= bounds.at(@side.last_edge).plain)
}

// Whether the repeats are all among this many stitches to the left of the marker.
pub spec fn Row.keeps_within(self, width: Int) -> Bool {
  on_right = used_by(if @side == :right_side { @opening } else { @closing })
  @repeats == 0 or 0 <= on_right - @before.right <= width - @repeats * @repeat.width
}

// Whether the repeats begin and end a whole number of these widths from the marker.
pub spec fn Row.lines_up_with(self, width: Int) -> Bool {
  @repeats == 0
    or ((@before.reach(@side.first_edge) - used_by(@opening)).floor_mod(width) == 0
      and (@repeats * @repeat.width).floor_mod(width) == 0)
}

// Whether a repeat is worked in a column. Those are counted from 0, leftward from the marker.
pub spec fn Row.has_repeat_in(self, column: Int) -> Bool {
  on_right = used_by(if @side == :right_side { @opening } else { @closing })
  on_right <= @before.right + column < on_right + @repeats * @repeat.width
}

// The first column of the repeats, and the one after their last.
pub fn Row.columns(self) -> (Int, Int) {
  claim every column: Int { @has_repeat_in(column) == (result.0 <= column < result.1) }

  on_right = (if @side == :right_side { @opening } else { @closing }).sum(step => step.uses())
  first = on_right - @before.right
  (first, first + @repeats * @repeat.width)
}

// How many of a needle's stitches lie to the right of these repeats, and to their left. One is
// below zero if that edge has cut into them.
pub fn Row.beside_repeats(self, needle: Needle) -> (Int, Int) {
  (first, end) = @columns()
  (needle.right + first, needle.left - end)
}

pub data TooFewStitches {}

// Casting on and binding off at the same edge cancel out. A shorter line is fitted as if it had
// been typed out to the widest one's width, which takes so many `copies` of it.
pub fn Row.new(
  side: Side,
  before: Needle,
  take changes: List<Change>,
  take repeat: Repeat,
  plain: Stitch,
  bounds: Bounds,
  copies: Int = 1,
) -> Row {
  require copies >= 1
  spec widest = copies * (old repeat).width
  claim if succeeds {
    result.side == side
      and result.before == before
      and result.changes == changes
      and result.repeat == repeat
      and result.lines_up_with(widest)
  }

  // A row is refused just if its shaping alone, with no border, needs more stitches than there are.
  claim succeeds == has_room(before.count(), changes, side)
  claim if fails {
    taken_up(changes, side.first_edge, 0) + taken_up(changes, side.last_edge, 0) > before.count()
  }

  // Beyond its margin, or what its shaping takes up, an edge has less than one repeat in plain.
  claim if succeeds {
    used_by(result.opening) < reserved(changes, side.first_edge, bounds) + widest
      and used_by(result.closing) < reserved(changes, side.last_edge, bounds) + widest
  }

  // The repeats reach as near to each edge as they may.
  spec is_patterned = (old repeat).stitches.any(stitch => stitch != plain)
  spec at_start = off_limits(old changes, side.first_edge, bounds, is_patterned)
  spec at_end = off_limits(old changes, side.last_edge, bounds, is_patterned)
  claim if succeeds and result.repeats > 0 {
    used_by(result.opening) < at_start + widest and used_by(result.closing) < at_end + widest
  }

  // No repeat reaches into a margin, or makes one of the stitches of the border.
  claim if succeeds and result.repeats > 0 {
    used_by(result.opening) >= bounds.at(side.first_edge).plain
      and used_by(result.closing) >= bounds.at(side.last_edge).plain
      and made_by(result.opening)
        >= bounds.at(side.first_edge).fewest_edge_stitches()
          + total(changes, side.first_edge, :decrease)
      and made_by(result.closing)
        >= bounds.at(side.last_edge).fewest_edge_stitches()
          + total(changes, side.last_edge, :decrease)
  }

  // A row goes without repeats only if the first one that could begin has no room to end.
  claim if succeeds and result.repeats == 0 {
    at_start + (before.reach(side.first_edge) - at_start).floor_mod(widest) + widest
      > before.count() - at_end
  }

  (first, last) = (side.first_edge, side.last_edge)
  var start = Taper.at(first, changes), end = Taper.at(last, changes)
  added = total(changes, first, :cast_on) - total(changes, first, :bind_off)
  var begun = beginning(first, added, before.count())
  if begun.uses() + start.uses() + end.uses() > before.count() { fail TooFewStitches {} }

  is_plain = repeat.is_all(plain)
  first_clear = clearance(begun, start, bounds, not is_plain and can_give_way(changes, first))
  last_clear = clearance(:plain(0), end, bounds, not is_plain and can_give_way(changes, last))
  room = max(0, before.count() - first_clear - last_clear)
  middle = fit(room, before.reach(first) - first_clear, copies * repeat.width)
  repeats = middle.repeats * copies
  lead = first_clear + middle.before

  // The shaping makes do with the stitches that the repeats leave it, and then so do the borders.
  var at_first = bounds.at(first).edge_stitches - begun.makes() - start.more
  var at_last = bounds.at(last).edge_stitches - end.more
  if repeats > 0 {
    if begun is :bind_off(_, _) and lead == -added { begun = :bind_off_and_slip(first, lead) }
    start = start.within(lead)
    end = end.within(middle.after + last_clear)
    at_first = min(at_first, lead - begun.uses() - start.uses())
    at_last = min(at_last, middle.after + last_clear - end.uses())
  }

  var spare = before.count() - begun.uses() - start.uses() - repeats * repeat.width - end.uses()
  first_border = set_aside(edit spare, at_first)
  last_border = set_aside(edit spare, at_last)
  first_gap = set_aside(edit spare, lead - begun.uses() - first_border - start.uses())

  opening = start.inward(begun, first_border, first_gap)
  closing = end.outward(spare, last_border)
  after = before.grown(first, added + start.growth()).grown(last, end.growth())
  Row { side, changes, before, after, opening, repeat, repeats, closing }
}

// A decrease needs two stitches, and an increase one, even if it's looped on. Binding off needs one
// more than it takes away, unless it takes them all.
pub spec fn has_room(on_needle: Int, changes: [Change], side: Side) -> Bool {
  (first, last) = (side.first_edge, side.last_edge)
  fewer = total(changes, first, :decrease) + total(changes, last, :decrease)
  more = total(changes, first, :increase) + total(changes, last, :increase)
  bound_off = max(0, total(changes, first, :bind_off) - total(changes, first, :cast_on))
  kept = if 0 < bound_off < on_needle { 1 } else { 0 }
  bound_off + kept + 2 * fewer + more <= on_needle
}

// Binding off and increasing can be done without a repeat's stitches, if they have an edge to
// themselves.
fn can_give_way(changes: [Change], edge: Edge) -> Bool {
  total(changes, edge, :decrease) == 0
    and total(changes, edge, :cast_on) == 0
    and (total(changes, edge, :bind_off) == 0 or total(changes, edge, :increase) == 0)
}

// How many stitches at an edge are kept out of this row's repeats.
fn clearance(begun: Step, taper: Taper, bounds: Bounds, gives_way: Bool) -> Int {
  border = bounds.at(taper.edge).fewest_edge_stitches()
  needed = if gives_way {
    begun.uses() - begun.makes() + border
  } else {
    begun.uses() + max(0, border - begun.makes() - taper.more) + taper.uses()
  }

  max(needed, bounds.at(taper.edge).plain)
}

// Takes as many of the wanted stitches as can be spared.
fn set_aside(edit spare: Int, wanted: Int) -> Int {
  taken = min(max(wanted, 0), spare)
  spare -= taken
  taken
}

spec fn reserved(changes: [Change], edge: Edge, bounds: Bounds) -> Int {
  max(taken_up(changes, edge, bounds.at(edge).edge_stitches), bounds.at(edge).plain)
}

// The stitches at an edge that a repeat can't have. Binding off or increasing, by itself, costs a
// pattern only those that are bound off or become the border.
spec fn off_limits(changes: [Change], edge: Edge, bounds: Bounds, is_patterned: Bool) -> Int {
  bound_off = total(changes, edge, :bind_off)
  is_alone = total(changes, edge, :decrease) + total(changes, edge, :cast_on) == 0
    and min(bound_off, total(changes, edge, :increase)) == 0
  if is_patterned and is_alone {
    return max(bound_off + bounds.at(edge).fewest_edge_stitches(), bounds.at(edge).plain)
  }

  max(taken_up(changes, edge, bounds.at(edge).fewest_edge_stitches()), bounds.at(edge).plain)
}

spec fn taken_up(changes: [Change], edge: Edge, edge_stitches: Int) -> Int {
  bound_off = total(changes, edge, :bind_off)
  border = if bound_off > 0 { bound_off + max(edge_stitches, 1) } else { edge_stitches }
  border + 2 * total(changes, edge, :decrease) + total(changes, edge, :increase)
}

// The casting on or binding off that begins a row. It's an empty step if there is none.
fn beginning(edge: Edge, added: Int, on_needle: Int) -> Step {
  if added >= 0 { return :cast_on(edge, added) }
  if -added == on_needle { :bind_off_all(edge, on_needle) } else { :bind_off(edge, -added) }
}

// The whole row, in the order that it's worked.
pub fn Row.steps(self) -> List<Step> {
  claim used_by(result) == @before.count() and made_by(result) == @after.count()
  claim are_workable(result)
  claim if @repeats > 0 {
    result == @opening + [Step.repeat(@repeat, @repeats)] + @closing
  }

  if @repeats > 0 {
    return @opening + [Step.repeat(@repeat, @repeats)] + @closing
  }

  var steps = @opening
  for at, step in @closing {
    invariant used_by(steps) == used_by(@opening) + @closing[..at].sum(done => done.uses())
    invariant made_by(steps) == made_by(@opening) + @closing[..at].sum(done => done.makes())

    add(edit steps, step)
  }

  steps
}
