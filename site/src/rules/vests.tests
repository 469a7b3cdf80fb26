// Divided pieces, for the tests of the rules and of the screens.
import ./division { Division }
import ./plan { Plan }
import ./samples { Swatch }
import ./shaping { Action, Edges, Shaping }

pub const vest = Plan {
  stitches: 30,
  rows: 10,
  pattern: "Row 1 (RS): k2, yo, k2tog\npurl",
  repeat_start: 2,
  division: Division { row: 3, stitches: 6 },
}

pub fn once(action: Action, stitches: Int, edges: Edges, first_row: Int) -> Shaping {
  Shaping { id: 0, name: edges.name, action, stitches, edges, first_row }
}

// Gives the instructions their ids.
pub fn shaped(plan: Plan, shapings: [Shaping]) -> Plan {
  Plan {
    ..plan,
    shapings: List.filled_by(shapings.size, at => Shaping { ..shapings[at], id: at + 1 }),
  }
}

pub fn tapered_vest() -> Plan {
  shaped(vest, [
    Shaping { ..once(:decrease, 1, :both, 1), name: "Armholes", interval: 4, times: 2 },
    Shaping { ..once(:decrease, 1, :both_necks, 5), name: "Neck", times: 2 },
  ])
}

pub fn bound_off_vest() -> Plan {
  shaped(vest, [once(:bind_off, 3, :both_necks, 5), once(:bind_off, 9, :both, 7)])
}

// After eight rows, the right half has 10 stitches and the left 11.
pub fn uneven_vest() -> Plan {
  shaped(vest, [
    Shaping { ..once(:decrease, 1, :right, 1), name: "Armhole" },
    Shaping { ..once(:decrease, 1, :right_neck, 5), name: "Right neck" },
    Shaping { ..once(:decrease, 1, :left_neck, 7), name: "Left neck" },
  ])
}

pub fn lace_pullover() -> Plan {
  division = Division { row: 25, stitches: 12 }
  shaped(Plan { stitches: 98, rows: 69, pattern: Swatch.diamonds.pattern(), division }, [
    Shaping { ..once(:bind_off, 5, :both, 13), name: "Underarms" },
    Shaping { ..once(:decrease, 1, :both, 15), name: "Armholes", interval: 4, times: 6 },
    Shaping { ..once(:bind_off, 9, :both, 65), name: "Shoulders", times: 3 },
    Shaping { ..once(:decrease, 1, :both_necks, 27), name: "Neck", interval: 6, times: 5 },
  ])
}
