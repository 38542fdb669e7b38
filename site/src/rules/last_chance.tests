// Rescues in whole journeys. flock.tests has those of a crane on its own.
import ./cloud
import ./crane { Crane }
import ./land { Point }
import ./outlook { Outlook }
import ./players {
  evening, helpful_aim, played_until, played_until_stranded, stranded_in, warmth_at,
}
import ./route { Stage }
import ./weather

// Whether sunlight that's held on a crane gets it 100 m higher in this time, or else to the lake.
// Near the crest, it may leave for that before it has climbed so far. The time starts again if a
// shadow falls there, unless the rescue itself raised that cloud.
fn is_rescued(journey: Migration, bird: Crane, ticks: Int) -> Bool {
  var rescue = copy journey, ticks_lit = 0, was_held_up = false
  while ticks_lit < ticks {
    is_aground = rescue.birds.cranes[bird.id].activity is :stranded
    drifting = weather.drifting(rescue.stage, rescue.clock, rescue.seed, rescue.ground)
    is_held_up = cloud.is_shaded(bird.at.x, rescue.clouds)
      and (is_aground or cloud.is_shaded(bird.at.x, drifting))
    ticks_lit = if is_held_up { 0 } else { ticks_lit + 1 }
    was_held_up = was_held_up or is_held_up
    rescue.tick(bird.at.x)
    now = rescue.birds.cranes[bird.id]
    if now.at.height > bird.at.height + 100 * meter or now.activity is :roosting { return true }

    // A shadow can cut a climb short, and then the sun has to go to where the crane came down.
    if was_held_up and now.activity is :stranded and now.at != bird.at {
      return is_rescued(rescue, now, ticks)
    }
  }

  false
}

// ## By day

// Plays a journey, tries a rescue of each crane that's stranded at least 16 seconds before sunset,
// and says where each one was.
fn rescues_in(seed: Int, aim: fn(Migration) -> Int?) -> List<Point> {
  var journey = Migration(seed), tried = Map<Int, Point>()
  while not journey.is_over() {
    journey.tick(aim(journey))
    for bird in journey.birds.cranes {
      if bird.activity is not :stranded or tried.has(bird.id) { continue }
      if journey.clock > sunset - 16 * ticks_per_second { continue }
      expect is_rescued(journey, bird, 300)
      tried[bird.id] = bird.at
    }
  }

  tried.values()
}

// A circling crane edges toward the stronger lift, so this player draws the last one backward.
fn trailing_aim(journey: Migration) -> Int? {
  journey.birds.cranes
    .filter(bird => bird.activity is :circling)
    .map(bird => bird.at.x - 200 * meter)
    .min()
}

test "any crane that's stranded on the real slopes can be lifted off them" {
  set_time_limit(120s)
  journey = played_until_stranded(each(1, 2, 3), 10)
  for bird in stranded_in(journey) { expect is_rescued(journey, bird, 200) }
}

// Each of these seeds strands a crane on snow behind a ridge, where the wind sinks.
test "every crane that comes down before evening can be lifted off again" {
  set_time_limit(120s)
  seed = each(11, 14, 16)
  (ground, places) = (route.survey(seed), rescues_in(seed, _ => none))
  expect places.size > 10
  expect places.any(
    at => ground.cover(at.x) is :snow and ground.ground(at.x - 300 * meter) > at.height + 50 * meter
  )
}

test "a crane that's drawn back over the morning's lake, and comes down there, can be lifted too" {
  set_time_limit(120s)
  seed = each(63, 122)
  places = rescues_in(seed, trailing_aim)
  shores = Stage.all.map(stage => stage.start().x + route.lake_radius * meter)
  expect not places.is_empty() and (seed == 63 or places.any(at => shores.has(at.x)))
}

// On day 4, the only stranded crane is on cold snow, in the middle of a shadow.
test "the sun doesn't lift a stranded crane while it's in shadow, and does once that moves off" {
  set_time_limit(120s)
  var journey = played_until(166, :fourth, 641, _ => none)
  [bird] = stranded_in(journey) else never
  expect journey.ground.cover(bird.at.x) is :snow and warmth_at(journey, bird.at.x) == 0
  expect journey.clouds.any(one => not one.is_wisp() and (one.at.x - bird.at.x).abs() < 30 * meter)
  expect Outlook.of(journey, none) == Outlook { are_all_stranded_shaded: true }

  while cloud.is_shaded(bird.at.x, journey.clouds) {
    journey.tick(bird.at.x)
    expect journey.birds.cranes[bird.id].activity is :stranded
  }

  expect journey.clock > 641 + 5 * ticks_per_second and is_rescued(journey, bird, 200)
}

// ## At evening

test "every crane that's still stranded 20 seconds before sunset can be lifted then" {
  set_time_limit(120s)
  var journey = Migration(each(1, 3, 11)), tried = 0
  while not journey.is_over() {
    journey.tick(none)
    if journey.clock != evening { continue }
    for bird in stranded_in(journey) {
      expect is_rescued(journey, bird, 200)
      tried += 1
    }
  }

  expect tried > 20
}

test "on seed 36, a crane that's stranded on snow near a warm stair has its last chance" {
  set_time_limit(120s)
  journey = played_until(36, :fifth, evening, now => if Int(now.stage) < 3 {
    none
  } else {
    helpful_aim(now)
  })

  bird = journey.birds.cranes[15]
  expect bird.activity is :stranded and bird.at.x / meter == 22_486
  expect is_rescued(journey, bird, sunset - evening)
}
