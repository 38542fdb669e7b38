import ./cloud
import ./land { Point }
import ./outlook { Outlook }
import ./players { evening, played, played_until, played_until_stranded, stranded_in, warmth_at }

// ## The days

test "the player's sunlight warms the ground by day, and not after sunset" {
  var journey = Migration(1)
  x = Stage.first.start().x - 900 * meter
  journey.tick(x)
  expect warmth_at(journey, x) > 0

  while journey.clock < sunset { journey.tick(none) }
  journey.tick(x)
  expect warmth_at(journey, x) == 0
  expect journey.gaps().all(gap => gap.strength == 0)
}

test "the second day starts with the whole flock waiting at the first day's lake" {
  journey = played_until(1, :second, 0, _ => none)
  expect journey.census().waiting == flock.flock_size and journey.clock == 0
  expect journey.birds.cranes.all(bird => bird.at.height == Stage.first.roost().height)
}

test "the night waits for cranes that are still in the air, and loses none of them" {
  var journey = Migration(1), ticks_waited = 0
  while journey.census().waiting > 0 { journey.tick(none) }
  journey.clock = midnight
  while journey.census().flying > 0 {
    expect journey.clock == midnight and not journey.is_day_done()
    journey.tick(none)
    ticks_waited += 1
  }

  expect ticks_waited > day_ticks - midnight
  while journey.stage is :first { journey.tick(none) }
  expect journey.census().waiting == flock.flock_size
}

// ## Fat

test "the fat that's reported as burned is what the flock has lost" {
  var journey = Migration(2)
  at_dawn = journey.birds.cranes.sum(bird => bird.fat)
  while not journey.is_day_done() { journey.tick(none) }
  expect journey.burned == at_dawn - journey.birds.cranes.sum(bird => bird.fat) > 0
}

test "the mean fat leaves out the cranes that were left behind" {
  set_time_limit(120s)
  journey = played(1, _ => none)
  rest = journey.birds.cranes.filter(bird => bird.activity is not :left_behind)
  expect rest.size < 40
  expect journey.census().mean_fat == rest.sum(bird => bird.fat) / rest.size > 0
}

// ## Clouds

// This is dry, and beyond the first crest, where no gap opens.
const far_slope = 6300 * meter

fn Migration.hold(edit self, aim: Int?, seconds: Int) {
  for _ in 0..seconds * ticks_per_second { @tick(aim) }
}

test "sun that's held still gathers a wisp, and then a cloud under which the ground cools" {
  var journey = Migration(1)
  journey.hold(far_slope, 2)
  expect journey.clouds.is_empty() and Outlook.of(journey, far_slope) == Outlook {}

  journey.hold(far_slope, 2)
  expect journey.clouds.map(one => one.is_wisp()) == [true]
  expect Outlook.of(journey, far_slope) == Outlook { is_wisp_gathering: true }
  expect [none, some(far_slope + 300 * meter)].all(aim => Outlook.of(journey, aim) == Outlook {})
  journey.hold(far_slope, 1)
  hot = warmth_at(journey, far_slope)
  expect hot == Int(journey.ground.cover(far_slope).absorbs) * 1000

  journey.hold(far_slope, 2)
  expect cloud.is_shaded(far_slope, journey.clouds) and warmth_at(journey, far_slope) < hot - 8000
  expect Outlook.of(journey, far_slope) == Outlook { is_patch_shaded: true }
  journey.hold(none, 20)
  expect journey.clouds.is_empty()
}

// Day 1 has no drifting clouds.
test "no cloud is raised by three spots in turn, by sun on a lake, or by the sky's own gaps" {
  start = Stage.first.start().x
  way = each("in turn", "lake", "gaps")
  var journey = Migration(1), tick = 0
  while journey.stage is :first {
    journey.tick(match way {
      "in turn" => start + (600 + tick / 45 % 3 * 900) * meter
      "lake" => start
      else => none
    })

    tick += 1
    expect journey.stage is :second or journey.clouds.is_empty()
  }
}

test "a stranded crane in the patch stops the count, and one outside it doesn't" {
  set_time_limit(120s)
  var journey = played_until_stranded(1, 1)
  bird = stranded_in(journey).first() else never
  expect [-280, 0, 280].all(offset => journey.is_rescue(bird.at.x + offset * meter))
  expect not [-281, 281].any(offset => journey.is_rescue(bird.at.x + offset * meter))

  // The very edge of the patch is too weak to lift it.
  journey.clock = 0
  journey.hold(bird.at.x + 275 * meter, 8)
  expect journey.birds.cranes[bird.id].activity is :stranded
  expect journey.lingering == Lingering(journey.ground)
}

test "a cloud that's raised 25 seconds before sunset is gone in five, and no more come that day" {
  var journey = played_until(1, :second, sunset - 31 * ticks_per_second, _ => none)
  x = Stage.second.start().x - 900 * meter
  journey.hold(x, 6)
  expect journey.clock == sunset - 25 * ticks_per_second
  expect cloud.is_shaded(x, journey.clouds) and journey.clouds.size == 2

  journey.hold(x, 5)
  while journey.stage is :second {
    expect journey.clouds.is_empty() and Outlook.of(journey, x) == Outlook {}
    journey.tick(x)
  }

  journey.hold(none, 1)
  expect journey.clouds.all(one => one.at.x > Stage.third.start().x)
}

// This measures the weather from outside, and shares no code with the claims.
test "shaded ground never warms, and the sky is clear from 20 seconds before sunset until dawn" {
  set_time_limit(120s)
  var journey = Migration(each(1, 2)), cloudy_ticks = [0; 5]
  while not journey.is_over() {
    (clouds, before) = (copy journey.clouds, copy journey.above.columns)
    journey.tick(clouds.first()?.at.x)
    for one in clouds.filter(it => it.density >= 50) {
      cloudy_ticks[Int(journey.stage)] += 1
      for x in one.at.x - 330 * meter..one.at.x + 350 * meter by 20 * meter {
        plot = journey.ground.plot_at(x)
        expect journey.above.columns[plot].warmth <= max(before[plot].warmth - 210, 0)
      }
    }

    expect journey.clock < evening or journey.clouds.is_empty()
  }

  expect cloudy_ticks.map(ticks => (ticks + evening / 2) / evening) == [0, 1, 2, 2, 3]
}

test "one stranded crane that's out of the shade is enough to be worth a try" {
  set_time_limit(120s)
  var journey = played_until_stranded(1, 10)
  places = stranded_in(journey).map(bird => bird.at)
  journey.clouds = places.map(at => Cloud { at })
  expect Outlook.of(journey, none).are_all_stranded_shaded

  last = places.max_by(at => at.x) else never
  journey.clouds =
    places.map(at => Cloud { at: Point { ..at, x: min(at.x, last.x - 350 * meter) } })
  expect not Outlook.of(journey, none).are_all_stranded_shaded
}
