test "once its pattern is mended, a mirrored plan has its repeats as far in from the other edge" {
  mended = "k2, yo, k2tog\npurl"
  pattern = each(mended, "1 WS: {mended}", "k2, yo, k2to", "k3, yo", "k2, yo, k2tog\np3")
  plan = Plan { stitches: each(20..24), repeat_start: each(none, some(1), some(2)), pattern }
  if plan.mirrored() is some(mirror) {
    lines = read_pattern(mended)
    expect (mirror.start(lines).right - plan.start(lines).left) % 4 == 0
  } else {
    expect read_pattern(pattern) fails _
  }
}

test "whatever ids a plan has, a new instruction replaces none" (
  shapings: List<Shaping>,
  added: Shaping,
) {
  var plan = Plan {}
  for shaping in shapings { plan.put(shaping) }
  earlier = copy plan.shapings
  numbered = Shaping { ..added, id: plan.unused_id() }
  plan.put(numbered)
  expect plan.shapings == earlier + [numbered]
}
