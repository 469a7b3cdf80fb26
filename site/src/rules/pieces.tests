// Pieces whose shaping comes close to a repeat, for the tests of the rules and of the screens.
import ./guide { Guide }
import ./lines { write_row }
import ./plan { Plan }
import ./samples { Swatch }
import ./shaping { Shaping }
import ./sleeves { sleeve }
import ./vests { once, shaped }

pub fn diamonds(stitches: Int) -> Plan { Plan { stitches, pattern: Swatch.diamonds.pattern() } }

// The last increase, in row 15, makes just enough room for a third repeat.
pub fn lace_piece() -> Plan {
  shaped(diamonds(18), [Shaping { ..once(:increase, 1, :right, 1), name: "Side", times: 8 }])
}

// The last decrease, in row 5, comes right up to the cable.
pub fn cable_piece() -> Plan {
  plan = Plan { ..sleeve(), rows: 40, repeat_start: 6 }
  shaped(plan, [Shaping { ..once(:decrease, 1, :right, 1), name: "Side", times: 3 }])
}

// A row in words, with a bar between two halves.
pub fn words(guide: Guide, row: Int) -> Text {
  guide.rows[row - 1].sections.map(section => write_row(section, guide.plan)).join(" | ")
}
