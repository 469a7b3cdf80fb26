fn places(shaping: Shaping, first_side: Side) -> List<(Int, Edge)> {
  shaping.changes(first_side).map(change => (change.row, change.edge))
}

test "shaping every fourth row, three times, falls in three rows that are four apart" {
  armhole = Shaping { id: 1, name: "Armhole", edges: :left, first_row: 3, interval: 4, times: 3 }
  expect places(armhole, :right_side) == [(3, :left), (7, :left), (11, :left)]
}

test "a decrease at each edge is made in one row" {
  waist = Shaping { id: 1, name: "Waist", edges: :both, first_row: 2 }
  expect places(waist, :right_side) == [(2, :right), (2, :left)]
}

test "binding off at each edge begins the next two rows" {
  underarm = Shaping { id: 1, name: "Underarm", action: :bind_off, edges: :both, first_row: 5 }
  expect places(underarm, :right_side) == [(5, :right), (6, :left)]
  expect places(underarm, :wrong_side) == [(5, :left), (6, :right)]
}

test "every fourth row, six times, gives all six at each edge" {
  sides = Shaping { id: 1, name: "Sides", edges: :both, first_row: 3, interval: 4, times: 6 }
  (found, edge) = (places(sides, each(Side.all)), each(Edge.all))
  expect found.filter(place => place.1 == edge).map(place => place.0) == [3, 7, 11, 15, 19, 23]
}

test "bind-offs that wait for the same row are both kept" {
  steep = Shaping {
    id: 1,
    name: "Shoulder",
    action: :bind_off,
    edges: :right,
    first_row: 1,
    interval: 1,
    times: 4,
  }

  expect places(steep, :right_side).map(place => place.0) == [1, 3, 3, 5]
}

test "the right half's neck is a left edge, so a bind-off there waits for a wrong-side row" {
  neck = Shaping { id: 1, name: "Neck", action: :bind_off, edges: :right_neck, first_row: 5 }
  expect places(neck, :right_side) == [(6, :left)]
  expect places(Shaping { ..neck, edges: :left_neck }, :right_side) == [(5, :right)]
  expect places(Shaping { ..neck, edges: :both_necks }, :right_side) == [(5, :right), (6, :left)]
}
