// Sample stitch patterns and pieces, for the tests of the rules and of the screens.
import ./division { Division }
import ./helpers { once, shaped }
import ./plan { Plan }
import ./repeat { Repeat, Stitching }
import ./samples { Swatch }
import ./shaping { Shaping }

pub const eyelet_lines = "k2, yo, k2tog\npurl"

pub fn eyelet_repeat() -> Repeat { Repeat([:k, :yo, :k2tog, :k]) }

pub fn eyelets_on_knit() -> Stitching {
  Stitching { repeat: eyelet_repeat(), plain: :k, widest: 4 }
}

pub fn diamonds(stitches: Int) -> Plan { Plan { stitches, pattern: Swatch.diamonds.pattern() } }

// The last increase, in row 15, makes just enough room for a third repeat.
pub fn lace_piece() -> Plan {
  shaped(diamonds(18), [Shaping { ..once(:increase, 1, :right, 1), name: "Side", times: 8 }])
}

// The cables fill the needle, with no edge stitches. They cross in rows 3 and 7.
pub const four_cables = Plan {
  stitches: 24,
  rows: 8,
  edge_stitches: 0,
  ground: :reverse_stockinette,
  pattern: "Row 1 (RS): p1, k4, p1\nk1, p4, k1\np1, C4F, p1\nk1, p4, k1",
  repeat_start: 1,
}

// One cable, with 11 plain stitches on each side.
pub fn cable_panel() -> Plan {
  pattern = Swatch.rope_cable.pattern()
  Plan { stitches: 30, rows: 20, ground: :reverse_stockinette, pattern, repeats_across: 1 }
}

// The last decrease, in row 5, comes right up to the cable.
pub fn cable_piece() -> Plan {
  plan = Plan { ..cable_panel(), rows: 40, repeat_start: 6 }
  shaped(plan, [Shaping { ..once(:decrease, 1, :right, 1), name: "Side", times: 3 }])
}

// This piece and the rest are divided for the neck.
pub const vest = Plan {
  stitches: 30,
  rows: 10,
  pattern: "Row 1 (RS): k2, yo, k2tog\npurl",
  repeat_start: 2,
  division: Division { row: 3, stitches: 6 },
}

pub fn tapered_vest() -> Plan {
  shaped(vest, [
    Shaping { ..once(:decrease, 1, :both, 1), name: "Armholes", interval: 4, times: 2 },
    Shaping { ..once(:decrease, 1, :both_necks, 5), name: "Neck", times: 2 },
  ])
}

pub fn bound_off_vest() -> Plan {
  shaped(vest, [once(:bind_off, 3, :both_necks, 5), once(:bind_off, 9, :both, 7)])
}

// After eight rows, the right half has 10 stitches and the left 11.
pub fn uneven_vest() -> Plan {
  shaped(vest, [
    Shaping { ..once(:decrease, 1, :right, 1), name: "Armhole" },
    Shaping { ..once(:decrease, 1, :right_neck, 5), name: "Right neck" },
    Shaping { ..once(:decrease, 1, :left_neck, 7), name: "Left neck" },
  ])
}

pub fn lace_pullover() -> Plan {
  division = Division { row: 25, stitches: 12 }
  shaped(Plan { stitches: 98, rows: 69, pattern: Swatch.diamonds.pattern(), division }, [
    Shaping { ..once(:bind_off, 5, :both, 13), name: "Underarms" },
    Shaping { ..once(:decrease, 1, :both, 15), name: "Armholes", interval: 4, times: 6 },
    Shaping { ..once(:bind_off, 9, :both, 65), name: "Shoulders", times: 3 },
    Shaping { ..once(:decrease, 1, :both_necks, 27), name: "Neck", interval: 6, times: 5 },
  ])
}
