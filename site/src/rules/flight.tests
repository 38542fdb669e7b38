import ./crane { Goal, Nature }
import ./helpers { course_to, glider, plain, plain_with_wall, point, target_at, warmed }

fn flown(
  bird: Crane,
  ticks: Int,
  lift: Int = 0,
  ground: Land = plain(),
  crest_x: Int? = none,
) -> Crane {
  course = Course { ..course_to(9000, ground), crest_x }
  var moved = bird
  for _ in 0..ticks { moved = fly(moved, lift, course) }
  moved
}

// It sets off from x = 0, and in each tick it goes 11 m and sinks 2 m through the air.
fn steady_glider(height: Int, x: Int, goal: Goal) -> Crane {
  Crane { ..glider(0, 0, height, target_at(x, goal)), nature: Nature { pace: 1100 } }
}

test "flapping buys height with fat, until there's none" {
  bird = Crane { id: 0, at: point(0, 500), activity: :flapping, fat: 10 }
  empty = flown(bird, 10)
  expect (empty.fat, empty.at.height) == (0, 542 * meter)
  expect flown(empty, 1).rise < 0
}

test "a glide is free, and goes five and a half times as far as it sinks" {
  bird = steady_glider(500, 5000, :slope)
  expect flown(bird, 50).at == point(550, 400) and flown(bird, 50).fat == bird.fat
}

test "a turn in even lift ends above where it began, and is free" {
  bird = Crane { id: 0, at: point(1000, 500), activity: :circling }
  turned = flown(bird, ticks_per_turn, lift: circling_sink + meter)
  expect (turned.at, turned.heading, turned.fat) == (point(1000, 544), 0, bird.fat)
}

test "a crane feels its way to the middle of a column from either side" {
  (ground, above) = (plain(), warmed(plain(), [2000]))
  var bird = Crane { id: 0, at: point(each(1800, 2200), 50), activity: :circling }
  for _ in 0..4 * ticks_per_turn {
    bird = fly(bird, above.lift(ground, bird.at), course_to(9000, ground))
  }

  middle = 2000 * meter + bird.at.height / 7
  expect bird.at.height > 600 * meter and (bird.at.x - middle).abs() < 100 * meter
}

test "a cliff stops a gliding crane without lifting it, and a flapping one climbs over" {
  cliff = plain_with_wall(1000, 400)
  bird = Crane { id: 0, at: point(800, 100), activity: :spent }
  stopped = flown(bird, 100, ground: cliff)
  expect stopped.at.x < 1000 * meter and cliff.clearance(stopped.at) == 0
  expect flown(Crane { ..bird, activity: :flapping }, 150, ground: cliff).at.x > 1000 * meter
}

test "a crane with height to spare still lands at its place" {
  bird = glider(0, 0, each(400, 1500), target_at(2000, :roost))
  expect flown(bird, 175).at == point(2000, 0)
}

test "sinking air doesn't start a dive while a ridge still hides the lake" {
  bird = steady_glider(1000, 3000, :roost)
  expect flown(bird, 20, lift: -100, ground: plain_with_wall(2000, 500)).rise == -300
}

test "a crane that's making for the lake rises in lift up to the crest, and then spills height" {
  bird = steady_glider(1000, 3000, :roost)
  over_crest = flown(bird, 100, lift: 500, crest_x: 1099 * meter)
  expect over_crest.at == point(1100, 1300)
  expect flown(over_crest, 1, lift: 500, crest_x: 1099 * meter).rise == 300 - sink_change
}

test "neither end of the land lets a crane through" {
  leaving = Crane { id: 0, at: point(9900, 500), activity: :flapping }
  expect 9990 * meter < flown(leaving, 100).at.x <= 10_000 * meter
  turning = Crane { id: 0, at: point(5, 500), activity: :circling, heading: ticks_per_turn / 2 }
  expect flown(turning, 3).at.x == 5 * meter
}
