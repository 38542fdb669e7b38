import ./helpers { plain_with_wall, point }

test "the ground slopes evenly between plots, and is level beyond the ends" {
  walled = plain_with_wall(100, 40)
  expect [80, 85, 100, 110, 120].map(x => walled.ground(x * meter) / meter) == [0, 10, 40, 20, 0]
  expect [-5, -500].all(x => plain_with_wall(0, 40).ground(x * meter) == 40 * meter)
  expect walled.ground(99_000 * meter) == 0
}

test "a line is blocked only by ground that rises above it, between its ends" {
  walled = plain_with_wall(1000, 300)
  expect walled.is_clear(point(500, 200), point(1500, 400))
  expect not walled.is_clear(point(500, 200), point(1500, 399))
  expect not walled.is_clear(point(1500, 399), point(500, 200))
  expect walled.is_clear(point(100, 10), point(900, 10))
  expect walled.is_clear(point(100, 10), point(100, 500))
}
