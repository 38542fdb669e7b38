import ./rules/land { meter }
import ./rules/players { evening, played_until, stranded_in, warmth_at }

// ## The opening

test "the page opens on cranes that are climbing two stairs, under a clear sky" {
  journey = World.opening().journey
  climbers = journey.birds.cranes.filter(bird => bird.activity is :circling and bird.rise > 0)
  expect climbers.count(bird => bird.at.x < 3500 * meter) >= 5
  expect climbers.count(bird => bird.at.x > 4200 * meter) >= 5
  expect journey.clouds.is_empty()
}

// The first day has no clouds but those that the player raises.
test "as the page opens, any dry ground takes three seconds to gather a wisp, and six for a cloud" {
  set_time_limit(120s)
  opening = World.opening()
  for x in 2800..6800 by 100 {
    var world = copy opening
    world.shine_at(world.window().uv(vec2(F32(x), 0)).x)
    for tick in 1..=90 {
      world.tick()
      wisps = world.journey.clouds.map(one => one.is_wisp())
      expect wisps == if tick <= 45 { [] } else { [tick < 90] }
    }
  }
}

// ## The sun

// No gap in the cloud opens beyond the crest, so any warmth there is the player's.
test "holding the sun warms the slope under the pointer, which cools once it's let go" {
  var world = World(1)
  world.shine_at(world.window().uv(vec2(6300, 3000)).x)
  world.step(3)
  held = warmth_at(world.journey, 6300 * meter)
  expect held > 70_000 and warmth_at(world.journey, 5900 * meter) == 0

  world.stop_shining()
  world.step(3)
  expect 0 < warmth_at(world.journey, 6300 * meter) < held
  expect world.scene().beams.all(beam => beam.foot.x < 6000 or beam.strength == 0)
}

test "the same seed and the same sun give the same clouds, at any pace" {
  var steady = World(7), hurried = World(7)
  for turn in 0..20 {
    across = 0.3 + F32(turn % 3) * 0.2
    steady.shine_at(across)
    hurried.shine_at(across)
    for _ in 0..40 { steady.step(0.25) }
    for _ in 0..10 { hurried.step(1) }
    expect steady.journey.clouds == hurried.journey.clouds
    expect turn != 0 or not steady.journey.clouds.is_empty()
  }

  expect steady.journey.stage is :second and not steady.journey.clouds.is_empty()
}

// ## The arrow keys

// Presses an arrow key, starting from the far edge, until the sun is on x.
fn World.press_until_on(edit self, x: Int, strides: F32) {
  @shine_at(0.5 - strides / 2)
  @stop_shining()
  var presses = 0
  while not @is_sun_on(x) {
    @nudge_sun(strides)
    presses += 1
    expect presses <= 25 + @journey.birds.cranes.size
  }
}

// The last chance is proved for sun that's this near.
fn World.is_sun_on(self, x: Int) -> Bool { @aim() is some(aim) and (aim - x).abs() <= 30 * meter }

test "in any window, either arrow key lifts any stranded crane in view, 20 seconds before sunset" {
  set_time_limit(5m)
  var start = World.of(played_until(each(1, 3), :fourth, evening, _ => none)), tried = 0
  for aspect in [F32(0.3), 0.5, 1, 1.6, 2.4, 4, 12] {
    start.resize(aspect)
    for bird in stranded_in(start.journey) {
      if not 0.01 < start.window().uv(Pose.of(bird).at).x < 0.99 { continue }
      var world = copy start
      for strides in [F32(1), -1] { world.press_until_on(bird.at.x, strides) }
      world.step(3)
      expect world.journey.birds.cranes[bird.id].is_airborne()
      tried += 1
    }
  }

  expect tried > 40
}

test "the keys also stop on a crane that hangs against a slope with no fat, and lift it" {
  set_time_limit(120s)
  var world = World.of(played_until(450_540, :fourth, 1200, _ => none))
  bird = copy world.journey.birds.cranes[45]
  expect bird.activity is :spent and bird.run == 0

  world.resize(4)
  world.press_until_on(bird.at.x, 1)
  world.step(6)
  expect world.journey.birds.cranes[45].at.height > bird.at.height + 50 * meter
}

// ## The camera

test "following takes each flying crane in turn, and keeps it in the window" {
  var world = World.opening()
  world.follow_next()
  expect world.followed()?.id == 0
  world.follow_next()
  for _ in 0..100 {
    world.step(0.1)
    world.move_camera(0.1)
  }

  expect world.followed()?.id == 1
  expect (world.window().uv(world.scene().poses[1].at) - 0.5).length() < 0.2
  expect world.window().size.y < 1600
}

test "the camera lets go of its crane at the end of the day" {
  var world = World.opening()
  world.follow_next()
  while world.journey.stage is :first { world.step(1) }
  expect world.watching is :stage
}

test "markers count just the stranded cranes that are out of view, and each leads to one" {
  set_time_limit(120s)
  var world = World.opening(), edges = Set<markers.Edge>()
  world.resize(0.5)
  while not world.journey.is_over() {
    world.step(2)
    world.move_camera(2)
    world.drag_camera(vec2(0.5, 0.5), shading.direction(world.seconds) * 2, 4)
    hidden = stranded_in(world.journey).filter(bird => {
      uv = world.window().uv(Pose.of(bird).at)
      not (0 <= uv.x <= 1 and 0 <= uv.y <= 1)
    })

    is_day = world.journey.clock < migration.sunset - 1
    expect world.markers().sum(marker => marker.count) == if is_day { hidden.size } else { 0 }
    marker = world.markers().last() else continue
    edges.add(marker.edge)
    world.watch_stage()
    world.look_at(marker.nearest)
    world.move_camera(10)
    expect (world.window().uv(marker.nearest) - 0.5).length() < 0.1 and world.watching is :placed
  }

  expect edges.size == 4
}

// ## Journeys as a player would play them

// Plays at four frames a second, with the sun held at a `pixel` across a 960 by 600 window, or let
// go. `seconds` are the journey's, which pass four times as fast in a hurry.
fn World.play(edit self, seconds: Int, pixel: F32? = none, speed: Int = 1) {
  if pixel is some(x) { @shine_at(x / 960) } else { @stop_shining() }
  for _ in 0..seconds * 4 / speed {
    @step(0.25 * F32(speed))
    @move_camera(0.25)
  }
}

test "Father Anabar, stranded on snow near a stair that's been kept warm, has his last chance" {
  set_time_limit(120s)
  var world = World.opening()
  world.play(8, speed: 4)
  for turn in 0..49 {
    world.play(3, pixel: 166, speed: 4)
    world.play(if turn < 48 { 9 } else { 3 }, speed: 4)
  }

  stranded = world.journey.birds.cranes[7]
  expect world.journey.stage is :fifth and world.journey.clock == evening
  expect stranded.activity is :stranded and stranded.at.x / meter == 22_435
  world.play(15, pixel: 221)
  expect world.journey.birds.cranes[7].at.height > stranded.at.height + 100 * meter
}

test "Young Indigirka, making for the lake, rises in a column ahead of it and clears the crest" {
  set_time_limit(120s)
  var world = World.opening()
  world.play(162)
  before = copy world.journey.birds.cranes[14]
  expect before.activity is :gliding(target) and target.goal is :roost
  expect before.at.x / meter == 9369 and before.fat == 641

  world.play(3, pixel: 520)
  expect world.journey.birds.cranes[14].at.height > before.at.height

  world.stop_shining()
  stage = world.journey.stage
  crest = world.journey.ground.surface(stage.start().x + stage.crest_at * meter)
  while world.journey.birds.cranes[14].at.x < crest.x { world.tick() }
  expect world.journey.birds.cranes[14].at.height > crest.height + 100 * meter

  while world.journey.birds.cranes[14].is_airborne() { world.tick() }
  after = world.journey.birds.cranes[14]
  expect after.activity is :roosting and after.fat == 641
}
