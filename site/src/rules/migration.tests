import ./crane { Crane }
import ./land { Point, meter }

// A simple player, who keeps three stairs warm in turn, and stays below the snow.
fn helpful_aim(journey: Migration) -> Int {
  stair = journey.clock / 45 % 3
  var x = journey.stage.start().x + [560, 1500, journey.stage.crest_at - 500][stair] * meter
  while journey.ground.cover(x + 150 * meter) is :snow { x -= 50 * meter }
  x
}

fn played(seed: Int, aim: fn(Migration) -> Int?) -> Migration {
  var journey = Migration(seed)
  for _ in 0..6 * day_ticks {
    if journey.is_over() { break }
    journey.tick(aim(journey))
  }

  journey
}

test "left alone, some of the flock gets through, and with help nearly all of it does" {
  set_time_limit(120s)
  seed = each(1, 2, 3)
  (alone, helped) = (played(seed, _ => none), played(seed, journey => helpful_aim(journey)))
  expect alone.is_over() and helped.is_over()
  expect 0 < alone.census().roosting < 30
  expect helped.census().roosting > 44
}

// This measures the birds from outside, and shares no code with the claims.
test "wherever the sun is held, the journey ends and no crane cheats" {
  set_time_limit(120s)
  seed = each(4, 5, 6)
  var journey = Migration(seed)
  for tick in 0..6 * day_ticks {
    before = copy journey.birds.cranes
    journey.tick(journey.stage.start().x + (tick / 70 * 1777 * seed % 6400 - 800) * meter)
    for k, bird in journey.birds.cranes {
      expect journey.ground.clearance(bird.at) >= 0
      if bird.at.height > before[k].at.height and bird.fat >= before[k].fat {
        expect journey.above.lift(journey.ground, before[k].at) > 0
      }
    }
  }

  expect journey.is_over()
}

// A journey in which no crane, whatever it's doing, may drop over 20 m straight down into a lake.
type Watch { journey: Migration, last_moved: List<Point> }

fn Watch.new(seed: Int) -> Watch {
  journey = Migration(seed)
  Watch { last_moved: journey.birds.cranes.map(bird => bird.at), journey }
}

fn Watch.tick(edit self, aim: Int?) {
  @journey.tick(aim)
  for id, bird in @journey.birds.cranes {
    if bird.at.x != @last_moved[id].x { @last_moved[id] = bird.at }
    if @journey.ground.cover(bird.at.x) is :water {
      expect @last_moved[id].height - bird.at.height <= 20 * meter
    }
  }
}

// The player holds the sun this far along the stage, in steps of 25 m, or else lets it go.
data Move { steps: u8?, seconds: u8 }

test "any journey ends for good in a quarter of an hour, with no lake overshot or dropped into" (
  seed: u32,
  moves: List<Move>,
) {
  set_time_limit(10m)
  aims = moves.flat_map(move => List.filled(Int(move.seconds) + 1, move.steps)) + [none]
  var watch = Watch(seed), tick = 0
  while not watch.journey.is_over() {
    aim = aims[tick / ticks_per_second % aims.size]
    watch.tick(aim.map(steps => watch.journey.stage.start().x + (Int(steps) * 25 - 800) * meter))
    tick += 1
    expect tick < 15 * 60 * ticks_per_second

    // A crane can't turn back, so one that overshot its lake would be lost.
    far_shore = watch.journey.stage.roost().x + route.lake_radius * meter
    expect watch.journey.birds.cranes.all(bird => bird.at.x < far_shore)
  }

  outcome = watch.journey.census()
  for _ in 0..300 {
    watch.tick(none)
    expect watch.journey.is_over() and watch.journey.census() == outcome
  }
}

test "the player's sunlight warms the ground by day, and not after sunset" {
  var journey = Migration(1)
  x = Stage.first.start().x - 900 * meter
  journey.tick(x)
  expect journey.above.columns[journey.ground.plot_at(x)].warmth > 0

  while journey.clock < sunset { journey.tick(none) }
  journey.tick(x)
  expect journey.above.columns[journey.ground.plot_at(x)].warmth == 0
  expect journey.gaps().all(gap => gap.strength == 0)
}

test "the second day starts with the whole flock waiting at the first day's lake" {
  var journey = Migration(1)
  while journey.stage is :first { journey.tick(none) }
  expect journey.census().waiting == flock.flock_size and journey.clock == 0
  expect journey.birds.cranes.all(bird => bird.at.height == Stage.first.roost().height)
}

test "the night waits for cranes that are still in the air, and loses none of them" {
  var journey = Migration(1), ticks_waited = 0
  while journey.census().waiting > 0 { journey.tick(none) }
  journey.clock = midnight
  while journey.census().flying > 0 {
    expect journey.clock == midnight and not journey.is_day_done()
    journey.tick(none)
    ticks_waited += 1
  }

  expect ticks_waited > day_ticks - midnight
  while journey.stage is :first { journey.tick(none) }
  expect journey.census().waiting == flock.flock_size
}

test "the fat that's reported as burned is what the flock has lost" {
  var journey = Migration(2)
  at_dawn = journey.birds.cranes.sum(bird => bird.fat)
  while not journey.is_day_done() { journey.tick(none) }
  expect journey.burned == at_dawn - journey.birds.cranes.sum(bird => bird.fat) > 0
}

test "the mean fat leaves out the cranes that were left behind" {
  set_time_limit(120s)
  journey = played(1, _ => none)
  rest = journey.birds.cranes.filter(bird => bird.activity is not :left_behind)
  expect rest.size < 40
  expect journey.census().mean_fat == rest.sum(bird => bird.fat) / rest.size > 0
}

// Whether sunlight that's held on a crane gets it 100 m higher in this time, or else to the lake.
// Near the crest, it may leave for that before it has climbed so far.
fn is_rescued(journey: Migration, bird: Crane, ticks: Int) -> Bool {
  var rescue = copy journey
  for _ in 0..ticks {
    rescue.tick(bird.at.x)
    now = rescue.birds.cranes[bird.id]
    if now.at.height > bird.at.height + 100 * meter or now.activity is :roosting { return true }
  }

  false
}

test "any crane that's stranded on the real slopes can be lifted off them" {
  set_time_limit(120s)
  var journey = Migration(each(1, 2, 3))
  while journey.census().stranded < 10 { journey.tick(none) }
  for bird in journey.birds.cranes.filter(it => it.activity is :stranded) {
    expect is_rescued(journey, bird, 200)
  }
}

// Plays a journey, tries a rescue of each crane that's stranded before evening, and counts them.
fn rescues_in(seed: Int, aim: fn(Migration) -> Int?) -> Int {
  var journey = Migration(seed), tried = Set<Int>()
  while not journey.is_over() {
    journey.tick(aim(journey))
    for bird in journey.birds.cranes {
      if bird.activity is not :stranded or tried.has(bird.id) { continue }
      if journey.clock > sunset - twilight_ticks - 8 * ticks_per_second { continue }
      expect is_rescued(journey, bird, 300)
      tried.add(bird.id)
    }
  }

  tried.size
}

// Each of these seeds strands a crane on snow behind a ridge, where the wind sinks.
test "every crane that comes down before evening can be lifted off again" {
  set_time_limit(120s)
  expect rescues_in(each(4, 14, 26), _ => none) > 10
}

// A circling crane edges toward the stronger lift, so this player draws the last one backward.
fn trailing_aim(journey: Migration) -> Int? {
  journey.birds.cranes
    .filter(bird => bird.activity is :circling)
    .map(bird => bird.at.x - 200 * meter)
    .min()
}

test "a crane that's drawn back over the morning's lake, and comes down there, can be lifted too" {
  set_time_limit(120s)
  expect rescues_in(each(63, 93), trailing_aim) > 0
}

fn under_first_in_air(journey: Migration) -> Int? {
  journey.birds.cranes.first_where(bird => bird.is_airborne())?.at.x
}

// Plays to the end of a day, on which this crane has to spiral down and roost with all of its fat.
fn expect_spiral(seed: Int, day: Stage, id: Size, aim: fn(Migration) -> Int?) {
  var watch = Watch(seed), fat_at_top: Int? = none
  while watch.journey.stage != day or not watch.journey.is_day_done() {
    before = copy watch.journey.birds.cranes
    watch.tick(aim(watch.journey))
    if watch.journey.stage != day or before[id].activity is not :spiraling(_) { continue }
    fat_at_top = fat_at_top else before[id].fat
    for bird in watch.journey.birds.cranes {
      expect not (bird.activity is :gliding(target) and target.goal == :climber(id))
    }
  }

  bird = watch.journey.birds.cranes[id]
  expect bird.activity is :roosting and fat_at_top == bird.fat
}

test "with no sun on seed 2, Young Yana spirals down to the third lake" {
  set_time_limit(120s)
  expect_spiral(2, :third, 47, _ => none)
}

test "with the sun under the first crane on seed 7, Father Yana spirals down to the first lake" {
  set_time_limit(120s)
  expect_spiral(7, :first, 46, under_first_in_air)
}
