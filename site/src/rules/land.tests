import ./helpers { plain_with_wall, point }

test "the ground slopes evenly between plots, and is level beyond the ends" {
  walled = plain_with_wall(100, 40)
  expect [80, 85, 100, 110, 120].map(x => walled.ground(x * meter) / meter) == [0, 10, 40, 20, 0]
  expect [-5, -500].all(x => plain_with_wall(0, 40).ground(x * meter) == 40 * meter)
  expect walled.ground(99_000 * meter) == 0
}

test "a line is blocked only by ground that rises above it, between its ends" {
  walled = plain_with_wall(1000, 300)
  expect walled.is_clear(point(500, 200), point(1500, 400))
  expect not walled.is_clear(point(500, 200), point(1500, 399))
  expect not walled.is_clear(point(1500, 399), point(500, 200))
  expect walled.is_clear(point(100, 10), point(900, 10))
  expect walled.is_clear(point(100, 10), point(100, 500))
}

type Hills = List<u8> where 0 < it.size <= 12

// This walks the ground itself, where the claim only looks at the edges of the plots.
test "a line is clear just when no step along it is underground" (
  hills: Hills,
  from: (u8, u8),
  to: (u8, u8),
) {
  range = Land { plots: hills.map(height => Plot { height: Int(height) * meter, cover: :rock }) }
  [a, b] =
    [from, to].map(((x, up)) => range.surface(Int(x) * meter).raised(Int(up) * meter)) else never
  steps = (b.x - a.x).abs() / meter
  var is_buried = false
  for step in 1..steps {
    floor = range.ground(a.x + (b.x - a.x) / steps * step)
    if floor * steps > a.height * steps + (b.height - a.height) * step { is_buried = true }
  }

  expect range.is_clear(a, b) == not is_buried
}
