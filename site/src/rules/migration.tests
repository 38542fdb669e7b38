import random
import ./cloud
import ./crane { Crane, Target }
import ./land { Point, meter }

// A simple player, who keeps three stairs warm in turn, and stays below the snow.
fn helpful_aim(journey: Migration) -> Int {
  stair = journey.clock / 45 % 3
  var x = journey.stage.start().x + [560, 1500, journey.stage.crest_at - 500][stair] * meter
  while journey.ground.cover(x + 150 * meter) is :snow { x -= 50 * meter }
  x
}

fn played(seed: Int, aim: fn(Migration) -> Int?) -> Migration {
  var journey = Migration(seed)
  for _ in 0..6 * day_ticks {
    if journey.is_over() { break }
    journey.tick(aim(journey))
  }

  journey
}

test "left alone, some of the flock gets through, and with help nearly all of it does" {
  set_time_limit(120s)
  seed = each(2, 3, 4)
  (alone, helped) = (played(seed, _ => none), played(seed, journey => helpful_aim(journey)))
  expect alone.is_over() and helped.is_over()
  expect 0 < alone.census().roosting < 30
  expect helped.census().roosting > 44
}

test "with no sun, each seed's journey has its own arrivals and cost" {
  set_time_limit(120s)
  (seed, arrivals, grams) = each((1, 7, 40_426), (2, 8, 40_468), (3, 12, 42_808), (4, 5, 41_522))
  journey = played(seed, _ => none)
  expect journey.is_over() and journey.census().roosting == arrivals and journey.burned == grams
}

fn mean_arrivals(aim: fn(Migration) -> Int?) -> F64 {
  var total = 0
  for seed in 1..=20 {
    journey = played(seed, aim)
    expect journey.is_over()
    total += journey.census().roosting
  }

  F64(total) / 20.0
}

// A new spot on the stage every four seconds.
fn random_aim(journey: Migration) -> Int {
  var rng = random.stream(journey.seed + 1000, Int(journey.stage) * 100 + journey.clock / 60)
  journey.stage.start().x + rng.below(route.stage_length) * meter
}

test "skill shows: left alone, at least 5 cranes arrive" {
  set_time_limit(10m)
  expect mean_arrivals(_ => none) >= 5.0
}

test "skill shows: with the sun held still, at most 25 arrive" {
  set_time_limit(10m)
  along = each(560, 1500)
  expect mean_arrivals(journey => journey.stage.start().x + along * meter) <= 25.0
}

test "skill shows: with the sun moved at random, at most 40 arrive" {
  set_time_limit(10m)
  expect mean_arrivals(journey => random_aim(journey)) <= 40.0
}

test "skill shows: with three stairs kept in turn, at least 46 arrive" {
  set_time_limit(10m)
  expect mean_arrivals(journey => helpful_aim(journey)) >= 46.0
}

fn is_same_place(one: Target, other: Target) -> Bool {
  (one.goal is :roost and other.goal is :roost) or (one.at.x - other.at.x).abs() < 240 * meter
}

// For each time that a mother leaves a climb that she shares with her young one, whether that
// leaves for the same place within three seconds.
fn partings(seed: Int, aim: fn(Migration) -> Int?) -> List<Bool> {
  var journey = Migration(seed), together = List<Bool>(), latest = Map<Int, (Size, Int, Target)>()
  while not journey.is_over() {
    before = copy journey.birds.cranes
    journey.tick(aim(journey))
    for mother in 0..flock.flock_size by 3 {
      young = mother + 2
      if before[young].activity is not :circling { continue }
      if before[mother].activity is :circling
          and (before[mother].at.x - before[young].at.x).abs() < 480 * meter
          and journey.birds.cranes[mother].activity is :gliding(hers) {
        latest[mother] = (together.size, journey.clock, hers)
        together.push(false)
      }

      :gliding(its) = journey.birds.cranes[young].activity else continue
      (parting, left_at, way) = latest.swap_remove(mother) else continue
      together[parting] =
        0 <= journey.clock - left_at <= 3 * ticks_per_second and is_same_place(way, its)
    }
  }

  together
}

test "when a mother leaves a climb that they share, her young one usually goes with her" {
  set_time_limit(120s)
  is_helped = each(false, true)
  together = [1, 2, 3, 4, 5].flat_map(seed => partings(seed, journey => if is_helped {
    helpful_aim(journey)
  } else {
    none
  }))

  expect together.size > 100 and together.count(it => it) * 3 > together.size * 2
}

// This measures the birds from outside, and shares no code with the claims.
test "wherever the sun is held, the journey ends and no crane cheats" {
  set_time_limit(120s)
  seed = each(4, 5, 6)
  var journey = Migration(seed)
  for tick in 0..6 * day_ticks {
    before = copy journey.birds.cranes
    journey.tick(journey.stage.start().x + (tick / 70 * 1777 * seed % 6400 - 800) * meter)
    for k, bird in journey.birds.cranes {
      expect journey.ground.clearance(bird.at) >= 0
      if bird.at.height > before[k].at.height and bird.fat >= before[k].fat {
        expect journey.above.lift(journey.ground, before[k].at) > 0
      }
    }
  }

  expect journey.is_over()
}

// A journey in which no crane, whatever it's doing, may drop over 20 m straight down into a lake.
type Watch { journey: Migration, last_moved: List<Point> }

fn Watch.new(seed: Int) -> Watch {
  journey = Migration(seed)
  Watch { last_moved: journey.birds.cranes.map(bird => bird.at), journey }
}

fn Watch.tick(edit self, aim: Int?) {
  @journey.tick(aim)
  for id, bird in @journey.birds.cranes {
    if bird.at.x != @last_moved[id].x { @last_moved[id] = bird.at }
    if @journey.ground.cover(bird.at.x) is :water {
      expect @last_moved[id].height - bird.at.height <= 20 * meter
    }
  }
}

// The player holds the sun this far along the stage, in steps of 25 m, or else lets it go.
data Move { steps: u8?, seconds: u8 }

test "any journey ends for good in a quarter of an hour, with no lake overshot or dropped into" (
  seed: u32,
  moves: List<Move>,
) {
  set_time_limit(10m)
  aims = moves.flat_map(move => List.filled(Int(move.seconds) + 1, move.steps)) + [none]
  var watch = Watch(seed), tick = 0
  while not watch.journey.is_over() {
    aim = aims[tick / ticks_per_second % aims.size]
    watch.tick(aim.map(steps => watch.journey.stage.start().x + (Int(steps) * 25 - 800) * meter))
    tick += 1
    expect tick < 15 * 60 * ticks_per_second

    // A crane can't turn back, so one that overshot its lake would be lost.
    far_shore = watch.journey.stage.roost().x + route.lake_radius * meter
    expect watch.journey.birds.cranes.all(bird => bird.at.x < far_shore)
  }

  outcome = watch.journey.census()
  for _ in 0..300 {
    watch.tick(none)
    expect watch.journey.is_over() and watch.journey.census() == outcome
  }
}

test "the player's sunlight warms the ground by day, and not after sunset" {
  var journey = Migration(1)
  x = Stage.first.start().x - 900 * meter
  journey.tick(x)
  expect journey.above.columns[journey.ground.plot_at(x)].warmth > 0

  while journey.clock < sunset { journey.tick(none) }
  journey.tick(x)
  expect journey.above.columns[journey.ground.plot_at(x)].warmth == 0
  expect journey.gaps().all(gap => gap.strength == 0)
}

test "the second day starts with the whole flock waiting at the first day's lake" {
  var journey = Migration(1)
  while journey.stage is :first { journey.tick(none) }
  expect journey.census().waiting == flock.flock_size and journey.clock == 0
  expect journey.birds.cranes.all(bird => bird.at.height == Stage.first.roost().height)
}

test "the night waits for cranes that are still in the air, and loses none of them" {
  var journey = Migration(1), ticks_waited = 0
  while journey.census().waiting > 0 { journey.tick(none) }
  journey.clock = midnight
  while journey.census().flying > 0 {
    expect journey.clock == midnight and not journey.is_day_done()
    journey.tick(none)
    ticks_waited += 1
  }

  expect ticks_waited > day_ticks - midnight
  while journey.stage is :first { journey.tick(none) }
  expect journey.census().waiting == flock.flock_size
}

test "the fat that's reported as burned is what the flock has lost" {
  var journey = Migration(2)
  at_dawn = journey.birds.cranes.sum(bird => bird.fat)
  while not journey.is_day_done() { journey.tick(none) }
  expect journey.burned == at_dawn - journey.birds.cranes.sum(bird => bird.fat) > 0
}

test "the mean fat leaves out the cranes that were left behind" {
  set_time_limit(120s)
  journey = played(1, _ => none)
  rest = journey.birds.cranes.filter(bird => bird.activity is not :left_behind)
  expect rest.size < 40
  expect journey.census().mean_fat == rest.sum(bird => bird.fat) / rest.size > 0
}

// Whether sunlight that's held on a crane gets it 100 m higher in this time, or else to the lake.
// Near the crest, it may leave for that before it has climbed so far. The time starts again if a
// shadow falls there, unless the rescue itself raised that cloud.
fn is_rescued(journey: Migration, bird: Crane, ticks: Int) -> Bool {
  var rescue = copy journey, ticks_lit = 0, was_held_up = false
  while ticks_lit < ticks {
    is_aground = rescue.birds.cranes[bird.id].activity is :stranded
    drifting = weather.drifting(rescue.stage, rescue.clock, rescue.seed, rescue.ground)
    is_held_up = cloud.is_shaded(bird.at.x, rescue.clouds)
      and (is_aground or cloud.is_shaded(bird.at.x, drifting))
    ticks_lit = if is_held_up { 0 } else { ticks_lit + 1 }
    was_held_up = was_held_up or is_held_up
    rescue.tick(bird.at.x)
    now = rescue.birds.cranes[bird.id]
    if now.at.height > bird.at.height + 100 * meter or now.activity is :roosting { return true }

    // A shadow can cut a climb short, and then the sun has to go to where the crane came down.
    if was_held_up and now.activity is :stranded and now.at != bird.at {
      return is_rescued(rescue, now, ticks)
    }
  }

  false
}

test "any crane that's stranded on the real slopes can be lifted off them" {
  set_time_limit(120s)
  var journey = Migration(each(1, 2, 3))
  while journey.census().stranded < 10 { journey.tick(none) }
  for bird in journey.birds.cranes.filter(it => it.activity is :stranded) {
    expect is_rescued(journey, bird, 200)
  }
}

// Plays a journey, tries a rescue of each crane that's stranded before evening, and says where each
// one was.
fn rescues_in(seed: Int, aim: fn(Migration) -> Int?) -> List<Point> {
  var journey = Migration(seed), tried = Map<Int, Point>()
  while not journey.is_over() {
    journey.tick(aim(journey))
    for bird in journey.birds.cranes {
      if bird.activity is not :stranded or tried.has(bird.id) { continue }
      if journey.clock > sunset - twilight_ticks - 8 * ticks_per_second { continue }
      expect is_rescued(journey, bird, 300)
      tried[bird.id] = bird.at
    }
  }

  tried.values()
}

// Each of these seeds strands a crane on snow behind a ridge, where the wind sinks.
test "every crane that comes down before evening can be lifted off again" {
  set_time_limit(120s)
  seed = each(11, 14, 16)
  (ground, places) = (route.survey(seed), rescues_in(seed, _ => none))
  expect places.size > 10
  expect places.any(
    at => ground.cover(at.x) is :snow and ground.ground(at.x - 300 * meter) > at.height + 50 * meter
  )
}

// A circling crane edges toward the stronger lift, so this player draws the last one backward.
fn trailing_aim(journey: Migration) -> Int? {
  journey.birds.cranes
    .filter(bird => bird.activity is :circling)
    .map(bird => bird.at.x - 200 * meter)
    .min()
}

test "a crane that's drawn back over the morning's lake, and comes down there, can be lifted too" {
  set_time_limit(120s)
  seed = each(63, 122)
  places = rescues_in(seed, trailing_aim)
  shores = Stage.all.map(stage => stage.start().x + route.lake_radius * meter)
  expect not places.is_empty() and (seed == 63 or places.any(at => shores.has(at.x)))
}

fn under_first_in_air(journey: Migration) -> Int? {
  journey.birds.cranes.first_where(bird => bird.is_airborne())?.at.x
}

// Plays to the end of a day, and counts the cranes that spiral down. Each has to roost with all of
// its fat, and with nobody following it.
fn spirals_in(seed: Int, last_day: Stage, aim: fn(Migration) -> Int?) -> Int {
  var watch = Watch(seed), fat_at_top = Map<Int, Int>(), count = 0
  while watch.journey.stage != last_day or not watch.journey.is_day_done() {
    for bird in watch.journey.birds.cranes {
      if bird.activity is :spiraling(_) { _ = fat_at_top.get_or_insert(bird.id, bird.fat) }
    }

    watch.tick(aim(watch.journey))
    for bird in watch.journey.birds.cranes {
      if bird.activity is :gliding(target) and target.goal is :climber(id) and bird.ticks == 1 {
        expect not fat_at_top.has(id)
      }

      if bird.activity is not :spiraling(_) and fat_at_top.swap_remove(bird.id) is some(fat) {
        expect bird.activity is :roosting and bird.fat == fat
        count += 1
      }
    }
  }

  expect fat_at_top.size == 0
  count
}

test "with no sun on seed 2, a crane that reaches its lake too high spirals down" {
  set_time_limit(120s)
  expect spirals_in(2, :fifth, _ => none) > 0
}

test "with the sun under the first crane on seed 7, many spiral down to the first lake" {
  set_time_limit(120s)
  expect spirals_in(7, :first, under_first_in_air) > 5
}

test "on seed 805966, a crane with no fat that's making for the lake clears the crest and roosts" {
  set_time_limit(120s)
  var journey = played_until(805_966, :third, 1230, _ => none)
  bird = copy journey.birds.cranes[35]
  expect bird.activity is :gliding(target) and target.goal is :roost
  expect bird.at.x / meter == 14_410 and bird.fat == 0
  while journey.birds.cranes[35].is_airborne() { journey.tick(none) }
  expect journey.birds.cranes[35].activity is :roosting
}

// This measures the weather from outside, and shares no code with the claims.
test "shaded ground never warms, and the sky is clear from 20 seconds before sunset until dawn" {
  set_time_limit(120s)
  var journey = Migration(each(1, 2)), cloudy_ticks = [0; 5]
  while not journey.is_over() {
    (clouds, before) = (copy journey.clouds, copy journey.above.columns)
    journey.tick(clouds.first()?.at.x)
    for one in clouds.filter(it => it.density >= 50) {
      cloudy_ticks[Int(journey.stage)] += 1
      for x in one.at.x - 330 * meter..one.at.x + 350 * meter by 20 * meter {
        plot = journey.ground.plot_at(x)
        expect journey.above.columns[plot].warmth <= max(before[plot].warmth - 210, 0)
      }
    }

    expect journey.clock < 1500 or journey.clouds.is_empty()
  }

  expect cloudy_ticks.map(ticks => (ticks + 750) / 1500) == [0, 1, 2, 2, 3]
}

fn Migration.hold(edit self, aim: Int?, seconds: Int) {
  for _ in 0..seconds * ticks_per_second { @tick(aim) }
}

fn Migration.warmth_at(self, x: Int) -> Int { @above.columns[@ground.plot_at(x)].warmth }

// This is dry, and beyond the first crest, where no gap opens.
const far_slope = 6300 * meter

test "sun that's held still gathers a wisp, and then a cloud under which the ground cools" {
  var journey = Migration(1)
  journey.hold(far_slope, 2)
  expect journey.clouds.is_empty() and journey.outlook(far_slope) == Outlook {}

  journey.hold(far_slope, 2)
  expect journey.clouds.map(one => one.is_wisp()) == [true]
  expect journey.outlook(far_slope) == Outlook { is_wisp_gathering: true }
  expect [none, some(far_slope + 300 * meter)].all(aim => journey.outlook(aim) == Outlook {})
  journey.hold(far_slope, 1)
  hot = journey.warmth_at(far_slope)
  expect hot == Int(journey.ground.cover(far_slope).absorbs) * 1000

  journey.hold(far_slope, 2)
  expect cloud.is_shaded(far_slope, journey.clouds) and journey.warmth_at(far_slope) < hot - 8000
  expect journey.outlook(far_slope) == Outlook { is_patch_shaded: true }
  journey.hold(none, 20)
  expect journey.clouds.is_empty()
}

// Day 1 has no drifting clouds.
test "no cloud is raised by three spots in turn, by sun on a lake, or by the sky's own gaps" {
  start = Stage.first.start().x
  way = each("in turn", "lake", "gaps")
  var journey = Migration(1), tick = 0
  while journey.stage is :first {
    journey.tick(match way {
      "in turn" => start + (600 + tick / 45 % 3 * 900) * meter
      "lake" => start
      else => none
    })

    tick += 1
    expect journey.stage is :second or journey.clouds.is_empty()
  }
}

test "a cloud that's raised 25 seconds before sunset is gone in five, and no more come that day" {
  var journey = Migration(1)
  while journey.stage is :first or journey.clock < sunset - 31 * ticks_per_second {
    journey.tick(none)
  }

  x = Stage.second.start().x - 900 * meter
  journey.hold(x, 6)
  expect journey.clock == sunset - 25 * ticks_per_second
  expect cloud.is_shaded(x, journey.clouds) and journey.clouds.size == 2

  journey.hold(x, 5)
  while journey.stage is :second {
    expect journey.clouds.is_empty() and journey.outlook(x) == Outlook {}
    journey.tick(x)
  }

  journey.hold(none, 1)
  expect journey.clouds.all(one => one.at.x > Stage.third.start().x)
}

test "a stranded crane in the patch stops the count, and one outside it doesn't" {
  set_time_limit(120s)
  var journey = Migration(1)
  while journey.census().stranded == 0 { journey.tick(none) }
  bird = journey.birds.cranes.first_where(it => it.activity is :stranded) else never
  expect [-280, 0, 280].all(offset => journey.is_rescue(bird.at.x + offset * meter))
  expect not [-281, 281].any(offset => journey.is_rescue(bird.at.x + offset * meter))

  // The very edge of the patch is too weak to lift it.
  journey.clock = 0
  journey.hold(bird.at.x + 275 * meter, 8)
  expect journey.birds.cranes[bird.id].activity is :stranded
  expect journey.stay == Lingering(journey.ground)
}

// On day 4, the only stranded crane is on cold snow, in the middle of a shadow.
fn stranded_in_shadow() -> (Migration, Crane) {
  journey = played_until(166, :fourth, 641, _ => none)
  [bird] = journey.birds.cranes.filter(it => it.activity is :stranded) else never
  expect journey.ground.cover(bird.at.x) is :snow and journey.warmth_at(bird.at.x) == 0
  expect journey.clouds.any(one => not one.is_wisp() and (one.at.x - bird.at.x).abs() < 30 * meter)
  (journey, bird)
}

test "the sun doesn't lift a stranded crane while it's in shadow, and does once that moves off" {
  set_time_limit(120s)
  (shaded, bird) = stranded_in_shadow()
  var journey = shaded
  expect journey.outlook(none) == Outlook { are_all_stranded_shaded: true }
  while cloud.is_shaded(bird.at.x, journey.clouds) {
    journey.tick(bird.at.x)
    expect journey.birds.cranes[bird.id].activity is :stranded
  }

  expect journey.clock > 641 + 5 * ticks_per_second and is_rescued(journey, bird, 200)
}

test "every crane that's still stranded 20 seconds before sunset can be lifted then" {
  set_time_limit(120s)
  var journey = Migration(each(1, 3, 11)), tried = 0
  while not journey.is_over() {
    journey.tick(none)
    if journey.clock != sunset - 20 * ticks_per_second { continue }
    for bird in journey.birds.cranes.filter(it => it.activity is :stranded) {
      expect is_rescued(journey, bird, 200)
      tried += 1
    }
  }

  expect tried > 20
}

fn played_until(seed: Int, stage: Stage, clock: Size, aim: fn(Migration) -> Int?) -> Migration {
  var journey = Migration(seed)
  while journey.stage != stage or journey.clock < clock { journey.tick(aim(journey)) }
  journey
}

test "on seed 36, a crane that's stranded on snow near a warm stair has its last chance" {
  set_time_limit(120s)
  journey =
    played_until(36, :fifth, 1500, now => if Int(now.stage) < 3 { none } else { helpful_aim(now) })
  bird = journey.birds.cranes[15]
  expect bird.activity is :stranded and bird.at.x / meter == 22_486
  expect is_rescued(journey, bird, sunset - 1500)
}

test "one stranded crane that's out of the shade is enough to be worth a try" {
  set_time_limit(120s)
  var journey = Migration(1)
  while journey.census().stranded < 10 { journey.tick(none) }
  places = journey.birds.cranes.filter(bird => bird.activity is :stranded).map(bird => bird.at)
  journey.clouds = places.map(at => Cloud { at })
  expect journey.outlook(none).are_all_stranded_shaded

  last = places.max_by(at => at.x) else never
  journey.clouds =
    places.map(at => Cloud { at: Point { ..at, x: min(at.x, last.x - 350 * meter) } })
  expect not journey.outlook(none).are_all_stranded_shaded
}
