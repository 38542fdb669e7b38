// Whole journeys for the tests, and the players who hold the sun in them.
import random
import ./crane { Crane }
import ./land { meter }
import ./migration { Migration, day_ticks, sunset, ticks_per_second }
import ./route { Stage }

// Twenty seconds before sunset. It's spelled out, so the tests would notice if the code's moved.
pub const evening = 1500

expect evening == sunset - 20 * ticks_per_second

// ## Playing

pub fn played(seed: Int, aim: fn(Migration) -> Int?) -> Migration {
  var journey = Migration(seed)
  for _ in 0..6 * day_ticks {
    if journey.is_over() { break }
    journey.tick(aim(journey))
  }

  journey
}

pub fn played_until(seed: Int, stage: Stage, clock: Size, aim: fn(Migration) -> Int?) -> Migration {
  var journey = Migration(seed)
  while journey.stage != stage or journey.clock < clock { journey.tick(aim(journey)) }
  journey
}

// Leaves a journey alone until this many cranes are stranded.
pub fn played_until_stranded(seed: Int, count: Int) -> Migration {
  var journey = Migration(seed)
  while journey.census().stranded < count { journey.tick(none) }
  journey
}

// ## Players

// A simple player, who keeps three stairs warm in turn, and stays below the snow.
pub fn helpful_aim(journey: Migration) -> Int {
  stair = journey.clock / 45 % 3
  var x = journey.stage.start().x + [560, 1500, journey.stage.crest_at - 500][stair] * meter
  while journey.ground.cover(x + 150 * meter) is :snow { x -= 50 * meter }
  x
}

// A new spot on the stage every four seconds.
pub fn random_aim(journey: Migration) -> Int {
  var rng = random.stream(journey.seed + 1000, Int(journey.stage) * 100 + journey.clock / 60)
  journey.stage.start().x + rng.below(route.stage_length) * meter
}

// ## Looking at a journey

pub fn stranded_in(journey: Migration) -> List<Crane> {
  journey.birds.cranes.filter(bird => bird.activity is :stranded)
}

pub fn warmth_at(journey: Migration, x: Int) -> Int {
  journey.above.columns[journey.ground.plot_at(x)].warmth
}
