// A piece with a panel, for the tests of the rules and of the screens.
import ./plan { Plan }
import ./samples { Swatch }

pub fn sleeve() -> Plan {
  pattern = Swatch.rope_cable.pattern()
  Plan { stitches: 30, rows: 20, ground: :reverse_stockinette, pattern, repeats_across: 1 }
}
