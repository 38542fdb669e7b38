import ./helpers { cloud_at, plain, point, warmed, wisp_at }

test "air rises over warm ground, sinks beside it, and is still elsewhere" {
  above = warmed(plain(), [2000])
  expect above.lift(plain(), point(2000, 0)) == fastest_lift
  expect above.lift(plain(), point(1700, 0)) < 0 and above.lift(plain(), point(2300, 0)) < 0
  expect above.lift(plain(), point(3000, 0)) == 0
}

test "a column leans downwind, and has a top" {
  above = warmed(plain(), [2000])
  expect above.lift(plain(), point(2100, 700)) == fastest_lift
  expect 0 < above.lift(plain(), point(2140, 980)) < fastest_lift
  expect above.lift(plain(), point(2170, 1190)) == 0
}

test "a column grows from the ground up" {
  var above = Air(plain())
  for _ in 0..30 {
    above.warm(plain(), Patch { x: 2000 * meter, strength: 100 }, [])
    above.tick([])
  }

  expect above.lift(plain(), point(2010, 70)) > 0
  expect above.lift(plain(), point(2100, 700)) == 0
}

test "a column outlasts its sunlight, and then dies" {
  var above = warmed(plain(), [2000])
  for _ in 0..150 { above.tick([]) }
  expect above.lift(plain(), point(2000, 0)) > fastest_lift / 2
  for _ in 0..500 { above.tick([]) }
  expect above.lift(plain(), point(2000, 0)) == 0
}

fn lift_over(cover: land.Cover) -> Int {
  warmed(plain(cover), [2000]).lift(plain(cover), point(2000, 0))
}

expect lift_over(:rock) > lift_over(:forest) > 2 * lift_over(:snow) > 0
expect lift_over(:water) == 0

test "air sinks behind a ridge, and a cold ridge lifts nothing" {
  ridge = helpers.plain_with_wall(1000, 200)
  expect Air(ridge).lift(ridge, point(1300, 100)) < Air(ridge).lift(ridge, point(1300, 900)) < 0
  for x in 0..2000 by 10 { expect Air(ridge).lift(ridge, point(x, 250)) <= 0 }
}

test "a strong column rises as fast behind a ridge as on a plain" {
  ridge = helpers.plain_with_wall(1000, 200)
  expect Air(ridge).lift(ridge, point(1300, 0)) < -250
  expect warmed(ridge, [1300]).lift(ridge, point(1300, 0)) == fastest_lift
}

test "a column on snow keeps two thirds of its lift between two on rock" {
  var ground = plain()
  for plot in 95..105 { ground.plots[plot].cover = :snow }
  expect warmed(ground, [2000]).lift(ground, point(2000, 0)) == 376
  expect warmed(ground, [1720, 2000, 2280]).lift(ground, point(2000, 0)) == 251
}

test "sunlight anywhere, even off the land, lifts no faster than the limit" (places: List<i16>) {
  above = warmed(plain(), places.map(x => Int(x)))
  for x in 0..10_000 by 100 { expect above.lift(plain(), point(x, 50)) <= fastest_lift }
}

test "sunlight that's far off the land warms nothing" {
  var above = Air(plain())
  above.warm(plain(), Patch { x: each(Int.min_value(), Int.max_value()), strength: 100 }, [])
  expect above == Air(plain())
}

// Three seconds of a patch at 2,000 m, on cold rock.
fn lit_through(clouds: [Cloud], strength: Percent) -> Air {
  var above = Air(plain())
  for _ in 0..45 {
    above.tick(clouds)
    above.warm(plain(), Patch { x: 2000 * meter, strength }, clouds)
  }

  above
}

test "half of a patch that's shaded stays cold, and the rest warms as under a clear sky" {
  strength = each(100, 74)
  (clear, is_beyond) = (lit_through([], strength), each(false, true))
  half = lit_through([cloud_at(if is_beyond { 2350 } else { 1650 })], strength)
  expect clear.columns[99].warmth > 70_000 and clear.columns[100].warmth > 70_000
  for plot, column in half.columns {
    expect column == if (plot >= 100) == is_beyond { Column {} } else { clear.columns[plot] }
  }
}

expect lit_through([wisp_at(2000)], 100) == lit_through([], 100)

// How much each plot of a fully warm plain loses in a tick.
fn losses_under(clouds: [Cloud]) -> List<Int> {
  var above = Air { columns: List.filled(500, Column { warmth: full_warmth }) }
  above.tick(clouds)
  above.columns.map(column => full_warmth - column.warmth)
}

test "700 m of ground cools three times as fast under a cloud, and no faster under two" {
  usual = losses_under([])[0]
  for plot, loss in losses_under([cloud_at(2010)]) {
    expect loss == if 1660 <= plot * 20 < 2360 { 3 * usual } else { usual }
  }

  expect losses_under([cloud_at(2010), cloud_at(2010, 900)]) == losses_under([cloud_at(2010)])
  expect losses_under([wisp_at(2010)]) == losses_under([])
}
