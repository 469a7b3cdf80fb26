// One row across all that's on the needle. Once that's divided, each half has a Row of its own.
import ./bounds { HeldBounds }
import ./held { Held, Part, halves_in_order, parts_add_up }
import ./needle { Edge, Side }
import ./repeat { Stitching }
import ./row { Row, has_room }
import ./shaping { Change, growth_of, totals_add_up }

pub data Section { key part: Part, row: Row, joins_ball: Bool }

pub type Course {
  pub readonly side: Side,
  pub readonly changes: List<Change>,
  pub readonly before: Held,
  pub readonly after: Held,
  pub readonly sections: List<Section>,
}
  // Every part that has stitches is worked, once and in its turn.
  claim @sections.map(section => section.part)
    == @before.parts(@side).filter(part => @before.of(part).count() != 0)
  // It uses just its own stitches, and has all of its own shaping and no other.
  claim every section in @sections {
    section.row.side == @side
      and section.row.before == @before.of(section.part)
      and section.row.after == @after.of(section.part)
      and section.row.changes == @changes.filter(change => section.part.has(change))
  }
  // Shaping is never made at the other edge.
  claim every section in @sections { moves_right_edge(section.row) }
  // Between them, the sections use and make all that's on the needle.
  claim @sections.sum(section => section.row.before.right + section.row.before.left)
    == @before.total()
  claim @sections.sum(section => section.row.after.right + section.row.after.left) == @after.total()
  claim @after.total() >= 0
  // A half that's all bound off stays so.
  claim (@after is :whole(_)) == (@before is :whole(_))
  claim every part in @before.parts(@side) {
    @before.of(part).count() != 0 or @after.of(part) == @before.of(part)
  }
  claim @after.total() == @before.total() + growth_of(@changes)

spec fn moves_right_edge(row: Row) -> Bool {
  row.after.right
    == row.before.right + growth_of(row.changes.filter(change => change.edge == :right))
}

// How many stitches the row works in pattern, in both halves together.
pub spec fn Course.in_repeats(self) -> Int {
  @sections.sum(section => section.row.repeats * section.row.repeat.width)
}

pub data Shortage { part: Part }

pub fn Course.new(
  side: Side,
  before: Held,
  take changes: List<Change>,
  stitching: Stitching,
  bounds: HeldBounds,
  is_dividing: Bool,
) -> Course {
  proved require before is :halves(_, _) or changes.all(change => not change.at_neck)
  proved require changes.all(
    change => not change.action.begins_row or change.edge == side.first_edge
  )
  claim if succeeds {
    result.side == side and result.before == before and result.changes == changes
  }

  claim if succeeds {
    every section in result.sections {
      section.row.repeat == stitching.repeat
        and section.row.lines_up_with(stitching.widest)
        and section.row.keeps_out_of(bounds.of(section.part))
        and every edge: Edge {
          section.row.keeps_clear(edge, bounds.of(section.part).at(edge).fewest_edge_stitches())
        }
    }
  }

  claim if succeeds {
    result.in_repeats() <= before.parts(side).sum(part => bounds.room_in(before, part))
  }

  claim if fails shortage { is_short(before, shortage.part, changes, side) }

  var sections = List<Section>(), after = before
  for at, part in before.parts(side) {
    invariant after.total()
      == before.total() + before.parts(side)[..at].sum(done => done.share(changes))
    invariant sections.sum(section => section.row.repeats * section.row.repeat.width)
      <= before.parts(side)[..at].sum(done => bounds.room_in(before, done))

    own = changes.filter(change => part.has(change))
    if before.of(part).count() == 0 {
      if own.is_empty() { continue }
      fail Shortage { part }
    }

    row = Row(side, before.of(part), own, stitching, bounds.of(part)) catch _ {
      fail Shortage { part }
    }

    proof totals_add_up(row.changes, side)
    after = after.replacing(part, row.after)
    sections.push(Section {
      part,
      row,
      joins_ball: is_dividing and part == halves_in_order(side).1,
    })
  }

  proof parts_add_up(changes)
  Course { side, changes, before, after, sections }
}

// Whether a part has too few stitches for its shaping. Nothing can be added to one that has none.
pub spec fn is_short(held: Held, part: Part, changes: [Change], side: Side) -> Bool {
  own = changes.filter(change => part.has(change))
  left = held.of(part).count()
  held.parts(side).has(part)
    and if left == 0 { not own.is_empty() } else { not has_room(left, own, side) }
}

// The row that works a part's stitches, which is the whole one if they aren't divided yet.
pub fn Course.row_of(self, part: Part) -> read Row? {
  at = try @sections.find_where(section => section.part == :whole or section.part == part)
  @sections[at].row
}
