// Stitch patterns to start from, and the pieces that a first visit shows.
import ./basket { Basket, Piece }
import ./plan { Ground, Plan }
import ./progress { Progress }
import ./shaping { Shaping }

pub table Swatch  | label: Str        | ground: Ground {
  diamonds        | "Diamond lace"    | :stockinette
  horseshoe       | "Horseshoe lace"  | :stockinette
  feather_and_fan | "Feather and fan" | :stockinette
  rope_cable      | "Rope cable"      | :reverse_stockinette
  basketweave     | "Basketweave"     | :stockinette
}

// One label settles the side of every line.
const first_label = "Row 1 (RS): "

pub fn Swatch.pattern(self) -> Text {
  rows: List<Text> = match self {
    :diamonds => with_return_rows("purl", [
      "k4, yo, ssk, k2",
      "k2, k2tog, yo, k1, yo, ssk, k1",
      "k1, k2tog, yo, k3, yo, ssk",
      "k3, yo, sk2p, yo, k2",
    ])
    :horseshoe => with_return_rows("purl", [
      "k1, yo, k3, sk2p, k3, yo",
      "k2, yo, k2, sk2p, k2, yo, k1",
      "k3, yo, k1, sk2p, k1, yo, k2",
      "k4, yo, sk2p, yo, k3",
    ])
    :feather_and_fan => ["knit", "purl", "k2tog 3 times, (yo, k1) 6 times, k2tog 3 times", "knit"]
    :rope_cable => with_return_rows("k2, p4, k2", ["p2, k4, p2", "p2, C4F, p2", "p2, k4, p2"])
    :basketweave => List.filled(4, "k4, p4") + List.filled(4, "p4, k4")
  }

  first_label + rows.join("\n")
}

fn with_return_rows(back: Str, fronts: [Str]) -> List<Text> {
  var rows = List<Text>()
  for front in fronts { rows += [front, back] }
  rows
}

pub fn Swatch.put_in(self, edit plan: Plan) {
  plan.pattern = @pattern()
  plan.ground = @ground
  plan.first_pattern_row = if plan.first_side == :right_side {
    1
  } else {
    plan.pattern.lines().size
  }
}

pub fn Swatch.is_in(self, plan: Plan) -> Bool { labeled(plan.pattern) == @pattern() }

// A saved piece may have a ready-made pattern without its label, and is still recognized.
fn labeled(pattern: Str) -> Text {
  if pattern.starts_with(first_label) { pattern } else { first_label + pattern }
}

pub fn first_basket() -> Basket { Basket { pieces: [cardigan_front(), cabled_sleeve()] } }

pub fn is_example(plan: Plan) -> Bool {
  with_label = Plan { ..plan, pattern: labeled(plan.pattern) }
  first_basket().pieces.any(piece => piece.plan == with_label)
}

// This opens at row 27, where the armhole, the neck and the lace all happen at once.
pub fn cardigan_front() -> Piece {
  var progress = Progress()
  progress.knit_to(26)
  shapings: List<Shaping> = [
    Shaping {
      id: 1,
      name: "Underarm",
      action: :bind_off,
      stitches: 5,
      edges: :right,
      first_row: 13,
    },
    Shaping { id: 2, name: "Armhole", edges: :right, first_row: 15, interval: 4, times: 6 },
    Shaping { id: 3, name: "Neck", edges: :left, first_row: 15, interval: 6, times: 9 },
    Shaping {
      id: 4,
      name: "Shoulder",
      action: :bind_off,
      stitches: 10,
      edges: :right,
      first_row: 65,
      times: 3,
    },
  ]

  plan = Plan { stitches: 50, rows: 69, pattern: Swatch.diamonds.pattern(), shapings }
  Piece { name: "Example: cardigan front", plan, progress }
}

pub fn cabled_sleeve() -> Piece {
  shapings: List<Shaping> = [
    Shaping {
      id: 1,
      name: "Arm",
      action: :increase,
      edges: :both,
      first_row: 5,
      interval: 6,
      times: 9,
    },
    Shaping {
      id: 2,
      name: "Underarm",
      action: :bind_off,
      stitches: 4,
      edges: :both,
      first_row: 61,
    },
    Shaping { id: 3, name: "Cap", edges: :both, first_row: 63, times: 13 },
    Shaping { id: 4, name: "Top", action: :bind_off, stitches: 18, edges: :right, first_row: 89 },
  ]

  pattern = Swatch.rope_cable.pattern()
  plan = Plan { stitches: 34, rows: 89, ground: :reverse_stockinette, pattern, shapings }
  Piece { name: "Example: cabled sleeve", yarn: :gorse, plan }
}
