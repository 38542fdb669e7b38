// Whole journeys, in which the cranes are watched from outside.
import ./crane { Target }
import ./flock
import ./land { Point, meter }
import ./migration { Migration, day_ticks, ticks_per_second }
import ./players { helpful_aim, played_until }
import ./route { Stage }

// A journey in which no crane, whatever it's doing, may drop over 20 m straight down into a lake.
type Watch { journey: Migration, last_moved: List<Point> }

fn Watch.new(seed: Int) -> Watch {
  journey = Migration(seed)
  Watch { last_moved: journey.birds.cranes.map(bird => bird.at), journey }
}

fn Watch.tick(edit self, aim: Int?) {
  @journey.tick(aim)
  for id, bird in @journey.birds.cranes {
    if bird.at.x != @last_moved[id].x { @last_moved[id] = bird.at }
    if @journey.ground.cover(bird.at.x) is :water {
      expect @last_moved[id].height - bird.at.height <= 20 * meter
    }
  }
}

// ## Any journey

// The player holds the sun this far along the stage, in steps of 25 m, or else lets it go.
data Move { steps: u8?, seconds: u8 }

// This measures the birds from outside, and shares no code with the claims.
test "wherever the sun is held, the journey ends and no crane cheats" {
  set_time_limit(120s)
  seed = each(4, 5, 6)
  var journey = Migration(seed)
  for tick in 0..6 * day_ticks {
    before = copy journey.birds.cranes
    journey.tick(journey.stage.start().x + (tick / 70 * 1777 * seed % 6400 - 800) * meter)
    for k, bird in journey.birds.cranes {
      expect journey.ground.clearance(bird.at) >= 0
      if bird.at.height > before[k].at.height and bird.fat >= before[k].fat {
        expect journey.above.lift(journey.ground, before[k].at) > 0
      }
    }
  }

  expect journey.is_over()
}

test "any journey ends for good in a quarter of an hour, with no lake overshot or dropped into" (
  seed: u32,
  moves: List<Move>,
) {
  set_time_limit(10m)
  aims = moves.flat_map(move => List.filled(Int(move.seconds) + 1, move.steps)) + [none]
  var watch = Watch(seed), tick = 0
  while not watch.journey.is_over() {
    aim = aims[tick / ticks_per_second % aims.size]
    watch.tick(aim.map(steps => watch.journey.stage.start().x + (Int(steps) * 25 - 800) * meter))
    tick += 1
    expect tick < 15 * 60 * ticks_per_second

    // A crane can't turn back, so one that overshot its lake would be lost.
    far_shore = watch.journey.stage.roost().x + route.lake_radius * meter
    expect watch.journey.birds.cranes.all(bird => bird.at.x < far_shore)
  }

  outcome = watch.journey.census()
  for _ in 0..300 {
    watch.tick(none)
    expect watch.journey.is_over() and watch.journey.census() == outcome
  }
}

// ## Reaching the lake

fn under_first_in_air(journey: Migration) -> Int? {
  journey.birds.cranes.first_where(bird => bird.is_airborne())?.at.x
}

// Plays to the end of a day, and counts the cranes that spiral down. Each has to roost with all of
// its fat, and with nobody following it.
fn spirals_in(seed: Int, last_day: Stage, aim: fn(Migration) -> Int?) -> Int {
  var watch = Watch(seed), fat_at_top = Map<Int, Int>(), count = 0
  while watch.journey.stage != last_day or not watch.journey.is_day_done() {
    for bird in watch.journey.birds.cranes {
      if bird.activity is :spiraling(_) { _ = fat_at_top.get_or_insert(bird.id, bird.fat) }
    }

    watch.tick(aim(watch.journey))
    for bird in watch.journey.birds.cranes {
      if bird.activity is :gliding(target) and target.goal is :climber(id) and bird.ticks == 1 {
        expect not fat_at_top.has(id)
      }

      if bird.activity is not :spiraling(_) and fat_at_top.swap_remove(bird.id) is some(fat) {
        expect bird.activity is :roosting and bird.fat == fat
        count += 1
      }
    }
  }

  expect fat_at_top.size == 0
  count
}

test "on seed 805966, a crane with no fat that's making for the lake clears the crest and roosts" {
  set_time_limit(120s)
  var journey = played_until(805_966, :third, 1230, _ => none)
  bird = copy journey.birds.cranes[35]
  expect bird.activity is :gliding(target) and target.goal is :roost
  expect bird.at.x / meter == 14_410 and bird.fat == 0
  while journey.birds.cranes[35].is_airborne() { journey.tick(none) }
  expect journey.birds.cranes[35].activity is :roosting
}

test "with no sun on seed 2, a crane that reaches its lake too high spirals down" {
  set_time_limit(120s)
  expect spirals_in(2, :fifth, _ => none) > 0
}

test "with the sun under the first crane on seed 7, many spiral down to the first lake" {
  set_time_limit(120s)
  expect spirals_in(7, :first, under_first_in_air) > 5
}

// ## Mothers and their young

fn is_same_place(one: Target, other: Target) -> Bool {
  (one.goal is :roost and other.goal is :roost) or (one.at.x - other.at.x).abs() < 240 * meter
}

// For each time that a mother leaves a climb that she shares with her young one, whether that
// leaves for the same place within three seconds.
fn partings(seed: Int, aim: fn(Migration) -> Int?) -> List<Bool> {
  var journey = Migration(seed), together = List<Bool>(), latest = Map<Int, (Size, Int, Target)>()
  while not journey.is_over() {
    before = copy journey.birds.cranes
    journey.tick(aim(journey))
    for mother in 0..flock.flock_size by 3 {
      young = mother + 2
      if before[young].activity is not :circling { continue }
      if before[mother].activity is :circling
          and (before[mother].at.x - before[young].at.x).abs() < 480 * meter
          and journey.birds.cranes[mother].activity is :gliding(hers) {
        latest[mother] = (together.size, journey.clock, hers)
        together.push(false)
      }

      :gliding(its) = journey.birds.cranes[young].activity else continue
      (parting, left_at, way) = latest.swap_remove(mother) else continue
      together[parting] =
        0 <= journey.clock - left_at <= 3 * ticks_per_second and is_same_place(way, its)
    }
  }

  together
}

test "when a mother leaves a climb that they share, her young one usually goes with her" {
  set_time_limit(120s)
  is_helped = each(false, true)
  together = [1, 2, 3, 4, 5].flat_map(seed => partings(seed, journey => if is_helped {
    helpful_aim(journey)
  } else {
    none
  }))

  expect together.size > 100 and together.count(it => it) * 3 > together.size * 2
}
