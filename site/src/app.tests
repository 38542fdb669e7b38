import shading { Vec2, vec2 }
import test_tabs {
  BoundingBox, BrowserTab, TestColor, becomes_true, css, open_blank_tab, open_tab, role, wait,
}
import ./camera
import ./page_tests/visit {
  Visit, first_hint, first_tip, frame, in_shade, is_white, move_on, visit, visit_ending,
  visit_unseen, window_size,
}
import ./rules/cloud { Cloud }
import ./rules/land { meter }
import ./rules/route { Stage }
import ./scene/forest
import ./scene/lens { in_meters }
import ./scene/trails { Mark }
import ./words

with test_tabs

test "a browser with no GPU is told that it needs one" {
  expect open_tab("/").is_visible("This page needs WebGPU.")
}

test "the skyline is where the rules have the ground, with blue ranges behind it" {
  set_time_limit(10m)
  page = visit()
  for x in [4250, 6100, 6400] {
    expect page.color(page.surface(x) - vec2(0, 50)).b < 95
    expect page.color(page.surface(x) + vec2(0, 90)).b > 100
  }
}

test "every crane is drawn where it is" {
  set_time_limit(10m)
  page = visit()
  poses = page.twin.scene().poses
  expect poses.any(pose => pose.standing == 1) and poses.any(pose => pose.standing < 0.01)
  for pose in poses {
    expect is_white(page.color(pose.at + vec2(0, 23) * pose.standing))
  }
}

test "climbs leave pale coils, glides leave bluish threads, and flapping leaves embers" {
  set_time_limit(10m)
  page = visit()
  coils = page.trail_colors(mark => mark.color == trails.coil and mark.strength > 0.5)
  threads = page.trail_colors(mark => mark.color == trails.thread and mark.strength > 0.4)
  embers = page.trail_colors(mark => mark.color == trails.ember)
  expect coils.count(color => color.r > 150 and color.g > 150) > 8
  expect threads.count(color => color.b > color.g > 135) > 8
  expect embers.count(color => color.r > color.b) > 8
}

test "a press brings a shaft of sun down on the slope, which glows after it's gone" {
  set_time_limit(40m)
  var page = visit()
  skyline = page.surface(6400)
  (face, edge, air) = (skyline - vec2(0, 150), skyline - vec2(0, 25), skyline + vec2(-120, 500))
  (dark_face, cold_edge, dim_air) = (page.color(face), page.color(edge), page.color(air))

  page.hold_sun(face)
  page.run(12)
  page.draw()
  expect page.color(face).r > dark_face.r + 50 and page.color(air).r > dim_air.r + 30

  page.let_go()
  page.run(6)
  page.draw()
  expect page.color(edge).r > cold_edge.r + 50 and page.color(air).r < dim_air.r + 10
}

test "the lakes are turquoise, and trees stand out above the skyline" {
  set_time_limit(10m)
  page = visit()
  for x in [2600, 7200] {
    water = page.color(page.surface(x) - vec2(0, 85))
    expect water.g > water.r + 25 and water.b > 110
  }

  tall = forest.plant(page.twin.journey.ground)
    .filter(tree => 3750 < tree.root.x < 4200 and tree.height * 0.4 > tree.depth + 8)
  expect not tall.is_empty()
  for tree in tall {
    expect page.color(tree.root + vec2(0, tree.height * 0.4)).b < 95
  }
}

test "the page counts the cranes through a day, reports at nightfall, and starts the next" {
  set_time_limit(30m)
  var page = visit()
  page.run(60)
  cranes = page.twin.journey.birds.cranes
  waiting = cranes.count(bird => bird.activity is :waiting(_))
  flying = cranes.count(bird => bird.is_airborne())
  fat = cranes.sum(bird => bird.fat) / 48
  expect page.tab.is_visible("Day 1 of 5 · Larch Ridge, 2,650 m")
  expect page.tab.is_visible(first_hint)
  expect page.tally() == ["{waiting}", "{flying}", "{48 - waiting - flying}", "{fat} g"]

  while not page.twin.journey.is_day_done() { page.run(8) }
  expect page.tab.is_visible("48 cranes reached Mirror Tarn.")
  page.draw()
  (moon, night_sky) =
    (page.tab.color_at(css("canvas"), 641.0, 81.0), page.tab.color_at(css("canvas"), 300.0, 250.0))
  expect moon.r > 180 and night_sky.b < 100

  page.run(40)
  expect page.tab.is_visible("Day 2 of 5 · The Three Sisters, 3,350 m")
}

test "the world can be paused and hurried" {
  set_time_limit(10m)
  var page = visit_unseen()
  page.pause()
  wait(30s)
  expect page.tab.attribute("Pause", "aria-pressed") == "true" and page.shows_same_fat()

  page.tab.press("h")
  wait(5s)
  expect not page.shows_same_fat()
  page.twin.step(20)
  expect page.shows_same_fat()
}

test "the arrow keys hold the sun as a pointer does" {
  set_time_limit(30m)
  var page = visit_unseen()
  for _ in 0..7 { page.tab.press("right") }
  page.run(2)
  page.draw()
  air = page.surface(6400) + vec2(-150, 700)
  expect page.color(air).r > page.color(air + vec2(600, 0)).r + 40

  page.tab.press("up")
  page.run(4)
  page.draw()
  expect page.color(air).r < page.color(air + vec2(600, 0)).r + 20
}

// Only a crane that's in the air can be followed.
fn Visit.can_follow(self, name: Str) -> Bool {
  for _ in 0..48 {
    @tab.press("f")
    if @tab.texts(css(".portrait h2")).any(shown => shown == name) { return true }
  }

  false
}

test "at 1440 by 600, some number of presses of Right lifts Father Kolyma before sunset" {
  set_time_limit(15m)
  var page = visit_unseen()
  page.resize(1440, 600)
  page.hurry()
  page.run(301)
  bird = page.twin.journey.birds.cranes[19]
  expect page.twin.journey.clock == 1501
  expect bird.activity is :stranded and bird.at.x / meter == 15_183

  // Each place gets three seconds of the journey.
  for _ in 0..5 {
    page.tab.press("right")
    wait(frame * 3)
  }

  page.pause()
  expect page.can_follow("Father Kolyma")
}

test "a key that's held down sweeps the sun past the stranded cranes" {
  set_time_limit(15m)
  var page = visit_unseen()
  page.hurry()
  page.run(290)
  expect page.stranded_across().count(x => 0.55 < x < 0.7) >= 2

  // These steps reach the far shore. With stops they would end on the lake, where no wisp gathers.
  page.tab.key_down("right")
  for _ in 0..12 { page.tab.key_repeat("right") }
  page.tab.key_up("right")
  wait(frame * 4)
  expect page.advice() == move_on
}

test "the help opens and closes" {
  set_time_limit(10m)
  tab = visit_unseen().tab
  tab.click("How it works")
  expect tab.is_visible("A staircase of warm air") and tab.is_visible("Shine farther left")
  expect tab.screen().contains("with short touches of your sunlight")
  expect tab.screen().contains("A young crane that sees its mother gliding ahead leaves its climb")
  tab.click("Back to the cranes")
  expect not tab.is_visible("A staircase of warm air")
}

test "nobody leaves the lake while the help is open" {
  set_time_limit(10m)
  page = visit_unseen()
  page.tab.click("How it works")
  wait(3s)
  expect page.tally().first() == "9"

  page.tab.click("Back to the cranes")
  wait(3s)
  expect page.tally().first() == "7"
}

fn Visit.shows_same_tally(self) -> Bool {
  count = @twin.journey.census()
  @tally() == ["{count.waiting}", "{count.flying}", "{count.roosting}", "{count.mean_fat} g"]
}

fn read_help(tab: BrowserTab, time: Duration, by_keys: Bool = false) {
  if by_keys { tab.press("?") } else { tab.click("How it works") }
  wait(time)
  if by_keys { tab.press("escape") } else { tab.click("Back to the cranes") }
}

// The twin knows nothing of the help, so the page only matches it if no time passed there.
test "at every pace, the help takes no time from the journey, which goes on at that pace" {
  set_time_limit(10m)
  var page = visit_unseen()
  for (key, speed) in [("h", F32(4)), ("p", 0), ("p", 1)] {
    page.tab.press(key)
    page.speed = speed
    for by_keys in [false, true] {
      read_help(page.tab, 6s, by_keys)
      page.run(12)
      expect page.shows_same_tally()
    }
  }
}

test "the help takes no time from the 25 s wait for the next autumn, or from the fade after it" {
  set_time_limit(15m)
  tab = visit_ending().tab
  wait(20s)
  read_help(tab, 30s)
  wait(3s)
  expect tab.is_visible("Next autumn") and tab.count(css("canvas.faded")) == 0
  expect becomes_true(2.5s, () => tab.count(css("canvas.faded")) == 1)

  read_help(tab, 5s)
  expect tab.is_visible("Next autumn")
  wait(1.5s)
  expect tab.is_visible("Day 1 of 5 · Larch Ridge, 2,650 m") and not tab.is_visible("Next autumn")
}

test "the help opens at its beginning, in a window that's too short for all of it" {
  tab = open_tab("/")
  tab.resize(each(390, 740), each(340, 600))
  tab.press("?")
  expect tab.bounding_box(role(:heading, "A staircase of warm air")).y
    > tab.bounding_box(role(:dialog)).y
}

test "losing the GPU loses nothing of the migration" {
  set_time_limit(10m)
  var page = visit_unseen()
  page.run(40)
  page.pause()
  page.tab.lose_gpu()
  wait(3s)
  page.resume()
  page.draw()
  expect page.shows_same_fat()
  expect page
      .trail_colors(mark => mark.color == trails.coil and mark.strength > 0.5)
      .count(color => color.r > 150)
    > 8
}

test "a followed crane is named, and is seen close up inside a ring" {
  set_time_limit(10m)
  var page = visit_unseen()
  page.tab.click("Follow a crane")
  page.twin.follow_next()
  page.run(12)
  page.draw()
  bird = page.twin.journey.birds.cranes[0]
  at = page.twin.scene().poses[0].at
  expect page.tab.is_visible("Mother Alazeya") and page.tab.is_visible(words.doing(bird))
  expect page.tab.is_visible(
    "{(bird.at.height / 100).with_commas()} m up, with {bird.fat} g of fat"
  )
  expect is_white(page.color(at))
  expect page.color(at + vec2(0, 72)).r > page.color(at + vec2(0, 72)).b

  page.tab.click("See the whole ridge")
  expect not page.tab.is_visible("Mother Alazeya")
}

// The middles of the four buttons that always show, since one shrinks a little while it's pressed.
fn places_of_buttons(tab: BrowserTab) -> List<(F64, F64)> {
  ["Follow a crane", "Pause", "Hurry", "How it works"].map(label => {
    box = tab.bounding_box(label)
    ((box.x + box.width / 2).round(), (box.y + box.height / 2).round())
  })
}

test "on a phone, three taps in one place follow three cranes, and no button moves" {
  set_time_limit(10m)
  tab = visit_unseen(has_touch_screen: true).tab
  tab.resize(390, 780)
  places = places_of_buttons(tab)
  (x, y) = places[0]
  for name in ["Mother Alazeya", "Father Alazeya", "Young Alazeya"] {
    tab.finger_down(css("main"), x, y)
    tab.finger_up()
    expect tab.texts(css(".portrait h2")) == [name] and places_of_buttons(tab) == places
  }

  tab.tap("See the whole ridge")
  expect not tab.is_visible("See the whole ridge") and places_of_buttons(tab) == places

  // The keys still work, though the button that had the focus is hidden.
  tab.press("f")
  expect tab.is_visible("Mother Alazeya")
}

// Z brings the fifth button alone, and F brings a portrait with it.
test "in any window, the other buttons stay put as the fifth comes and goes, and all are in view" {
  set_time_limit(10m)
  tab = visit_unseen(has_touch_screen: each(false, true)).tab
  for width in [200, 280, 390, 640, 641, 740, 1440] {
    for height in [200, 340, 780] {
      tab.resize(width, height)
      places = places_of_buttons(tab)
      for key in ["z", "r", "f"] {
        tab.press(key)
        expect tab.is_visible("See the whole ridge") == (key != "r")
        expect places_of_buttons(tab) == places
      }

      for box in tab.bounding_boxes(css(".toolbar button")) {
        expect box.x >= 0 and box.x + box.width <= F64(width) and box.y + box.height <= F64(height)
      }

      tab.press("r")
    }
  }
}

test "the wheel moves the camera, and a button brings it back" {
  set_time_limit(10m)
  tab = visit_unseen().tab
  tab.scroll_by(css("canvas"), 0.0, -300.0)
  tab.click("See the whole ridge")
  expect not tab.is_visible("See the whole ridge")
}

// Whether the cranes in the middle of the window are drawn where they should be. That leaves out
// any that a neighbor's dark wing could cover.
fn Visit.shows_same_cranes(self) -> Bool {
  scene = @twin.scene()
  places = scene.poses
    .filter(pose => scene.poses.count(other => (other.at - pose.at).length() < 65) == 1)
    .map(pose => pose.at + vec2(0, 23) * pose.standing)
    .filter(place => (scene.window.uv(place) - 0.5).length() < 0.35)
  places.size >= 3 and places.all(place => is_white(@color(place)))
}

test "two fingers zoom about their middle, and drag the picture along" {
  set_time_limit(10m)
  var page = visit_unseen()
  page.tab.finger_down(css("canvas"), 300.0, 330.0)
  page.tab.finger_down(css("canvas"), 400.0, 330.0, finger: 2)
  page.tab.finger_move(css("canvas"), 510.0, 300.0, finger: 2)
  page.tab.finger_move(css("canvas"), 310.0, 300.0)

  // They're twice as far apart, and their middle has gone from (350, 330) to (410, 300).
  page.twin.drag_camera(vec2(410, 300) / window_size, vec2(60, -30) / window_size, 2)
  page.draw()
  expect page.tab.is_visible("See the whole ridge") and page.shows_same_cranes()

  // If either finger held the sun, the cranes would soon part from the twin's.
  page.run(100)
  expect page.shows_same_fat()
}

// Each key is pressed a different number of times from its opposite, so none can be left out.
test "the keys zoom, and move the camera every way that two fingers can" {
  set_time_limit(10m)
  var page = visit_unseen()
  presses: List<(Str, Int, Vec2, F32)> = [
    ("z", 4, vec2(0, 0), 1.25),
    ("x", 1, vec2(0, 0), 0.8),
    ("shift+left", 3, vec2(0.1, 0), 1),
    ("shift+right", 1, vec2(-0.1, 0), 1),
    ("shift+down", 2, vec2(0, -0.1), 1),
    ("shift+up", 1, vec2(0, 0.1), 1),
  ]

  for (key, times, shift, zoom) in presses {
    for _ in 0..times {
      page.tab.press(key)
      page.twin.drag_camera(vec2(0.5, 0.5), shift, zoom)
    }
  }

  page.draw()
  expect page.tab.is_visible("See the whole ridge") and page.shows_same_cranes()
  expect page.tab.is_visible(first_hint)
}

test "one finger holds the sun, until it's lifted, interrupted or joined by another" {
  set_time_limit(20m)
  var page = visit_unseen()
  (x, y) = page.pixel_of(page.surface(6400))
  air = page.surface(6400) + vec2(-150, 700)
  page.tab.finger_down(css("canvas"), x - 300.0, y)
  page.tab.finger_move(css("canvas"), x, y)
  page.run(2)
  page.draw()
  expect page.color(air).r > page.color(air + vec2(600, 0)).r + 40
  expect not page.tab.is_visible("See the whole ridge")

  each(
    page.tab.finger_up(),
    page.tab.cancel_touch(),
    page.tab.finger_down(css("canvas"), x, y + 100.0, finger: 2),
  )
  page.run(4)
  page.draw()
  expect page.color(air).r < page.color(air + vec2(600, 0)).r + 20
}

test "the finger that's left from a pinch doesn't hold the sun" {
  set_time_limit(10m)
  var page = visit_unseen()
  (x, y) = page.pixel_of(page.surface(3000))
  page.tab.finger_down(css("canvas"), x - 20.0, y)
  page.tab.finger_down(css("canvas"), x + 100.0, y, finger: 2)
  page.tab.finger_up(finger: 2)
  page.tab.finger_move(css("canvas"), x, y)
  page.run(100)
  expect page.shows_same_fat()
}

test "the right button doesn't hold the sun" {
  set_time_limit(10m)
  tab = visit_unseen().tab
  tab.right_click(css("canvas"))
  expect tab.is_visible(first_hint)
}

test "stranded cranes are pointed out, and the journey ends with a count and begins again" {
  set_time_limit(15m)
  var page = visit_unseen()
  page.hurry()
  while page.twin.journey.census().stranded < 3 { page.run(4) }
  stranded = page.twin.journey.census().stranded
  expect page.tab.is_visible(
    "{stranded} cranes have no fat left. Warm the ground there before sunset."
  )
  expect page.tab.texts(css(".tally .urgent dd")).first() == "{stranded}"

  page.draw()
  stage = page.twin.journey.stage
  snow = page.color(page.surface(stage.start().x / meter + stage.crest_at) - vec2(0, 60))
  expect snow.r > 100 and snow.b > 150

  while not page.twin.journey.is_over() { page.run(4) }
  expect page.tab.is_visible("{page.twin.journey.census().roosting} of 48 cranes reached the marsh")
  expect page.tab.is_visible(words.cost(page.twin.journey.burned))
  wait(30s)
  expect page.tab.is_visible("Day 1 of 5 · Larch Ridge, 2,650 m")
    and not page.tab.is_visible("Next autumn")
}

// The box around a place that a standing crane, or its ring, would fill.
fn Visit.box_around(self, place: Vec2) -> BoundingBox {
  ((left, top), (right, bottom)) =
    (@pixel_of(place + vec2(-95, 120)), @pixel_of(place + vec2(95, 0)))
  BoundingBox { x: left, y: top, width: right - left, height: bottom - top }
}

test "the ending covers no crane, and no day's skyline, in a window of any usual size" {
  set_time_limit(15m)
  var page = visit_ending()
  for (width, height) in [(960, 600), (390, 780)] {
    page.resize(width, height)
    page.run(2)
    ending = page.tab.bounding_box(css(".ending"))
    start = page.twin.journey.stage.start().x / meter
    skyline = List.filled_by(240, plot => page.surface(start + plot * 20))
    for place in skyline + page.twin.scene().poses.map(pose => pose.at) {
      expect not ending.overlaps(page.box_around(place))
    }
  }

  for width in [320, 390, 568, 641, 780, 899, 900, 1280, 1600] {
    for height in [320, 400, 539, 540, 599, 600, 719, 720, 1080] {
      if width >= 568 or height >= 540 { expect_ending_in_the_sky(page.tab, width, height) }
    }
  }
}

// A journey can end on any day, with a crane on that day's crest.
fn expect_ending_in_the_sky(tab: BrowserTab, width: Int, height: Int) {
  tab.resize(width, height)
  ending = tab.bounding_box(css(".ending"))
  expect tab.bounding_boxes(css("header > *")).all(words => not words.overlaps(ending))
  expect ending.x >= 0 and ending.y >= 0 and ending.x + ending.width <= F64(width)

  aspect = F32(width) / F32(height)
  for stage in Stage.all {
    window = camera.overview(stage, aspect, 0).lens(aspect)
    crane_top = window.uv(vec2(0, F32(stage.crest + 120))).y * F32(height)
    expect ending.y + ending.height < F64(crane_top)
  }
}

test "on a phone, a marker counts the stranded cranes that are out of view, and leads to them" {
  set_time_limit(20m)
  var page = visit_unseen()
  page.resize(390, 780)
  page.hurry()
  page.run(460)
  page.pause()

  // The camera is still catching up with the flock.
  page.run(40)
  hidden = page.stranded_across().filter(x => x < 0)
  label = "{hidden.size} stranded cranes to the left"
  expect page.twin.journey.stage is :fourth and hidden.size > 2
  expect page.tab.texts(css(".marker")) == ["{hidden.size}"] and page.tab.is_visible(label)
  expect page.tab.bounding_box(label).x < 20.0

  page.resize(960, 600)
  page.run(1)
  expect page.tab.count(css(".marker")) == 0

  // Back on the phone, the nearest crane is dragged to the middle, and the camera stays there.
  page.resize(390, 780)
  page.run(1)
  nearest = page.stranded_across().filter(x => x < 0).max() else never
  each(page.tab.click(label), page.tab.press_in(label, "enter"))
  page.twin.drag_camera(vec2(0.5, 0.5), vec2(0.5 - nearest, 0), 1)
  page.run(20)
  expect page.tab.is_visible("See the whole ridge") and not page.tab.is_visible(label)
  expect page.tab.count(css(".at-left")) == min(page.stranded_across().count(x => x < 0), 1)

  page.resume()
  page.tab.click("See the whole ridge")
  page.twin.watch_stage()
  while page.twin.journey.sunshine() > 0 { page.run(1) }
  expect page.stranded_across().any(x => x < 0) and page.tab.count(css(".marker")) == 0
  page.resize(960, 600)
  page.run(1)
  expect page.tab.count(css(".marker")) == 0

  // This advice is only for a player who has never shone the sun.
  while page.twin.journey.stage is :fourth { page.run(4) }
  expect page.tab.is_visible(first_hint)
}

test "the page says to move on while a wisp gathers, and then that the patch is in shade" {
  set_time_limit(10m)
  var page = visit_unseen()
  page.hold_sun(page.surface(6300))
  page.run(8)
  expect page.advice() == first_tip
  page.run(8)
  expect page.advice() == move_on
  page.run(12)
  expect page.advice() == in_shade

  // A followed crane's portrait takes the place of other advice, but not of this.
  page.tab.press("f")
  expect page.tab.is_visible("Mother Alazeya") and page.tab.is_visible(in_shade)
  page.let_go()
  expect not page.tab.is_visible(in_shade)
}

test "sun that's held from the moment that the page opens takes its full time to raise a cloud" {
  set_time_limit(10m)
  page = visit_unseen()
  page.tab.point_at(css("canvas"), 420.0, 420.0)
  page.tab.pointer_down()
  wait(2.5s)
  expect page.advice() == first_tip
  wait(2s)
  expect page.advice() == move_on
  wait(2s)
  expect page.advice() == in_shade
}

test "with Pause on or the help open, no wisp gathers and no cloud ages" {
  set_time_limit(10m)
  (stop, resume) = each(("p", "p"), ("?", "escape"))
  var page = visit_unseen()
  page.hold_sun(page.surface(6300))
  for (frames, expected) in [(16, move_on), (12, in_shade), (72, in_shade)] {
    page.tab.press(stop)
    wait(21s)
    page.tab.press(resume)
    page.run(frames)
    expect page.advice() == expected
  }

  page.run(6)
  expect page.advice() != in_shade
}

test "the page says to wait while the only stranded crane is in shade, and then to warm it" {
  set_time_limit(15m)
  var page = visit_unseen()
  page.hurry()
  while not page.twin.outlook().are_all_stranded_shaded { page.run(1) }
  expect page.advice() == "1 crane has no fat left. Wait for the cloud to pass."
  while page.twin.outlook().are_all_stranded_shaded { page.run(1) }
  expect page.advice().ends_with("no fat left. Warm the ground there before sunset.")
}

test "a followed crane says when it's in cloud" {
  set_time_limit(15m)
  var page = visit_unseen()
  page.hurry()
  while page.twin.journey.stage is not :third or page.twin.journey.clock < 200 { page.run(2) }
  for _ in 0..4 { page.follow_next() }

  var answers = Set<Bool>()
  while answers.size < 2 {
    page.run(1)
    bird = page.twin.followed() else never
    is_inside = cloud.is_in_cloud(bird.at, page.twin.journey.clouds)
    expect page.tab.is_visible("In cloud, and can't see the others.") == is_inside
    answers.add(is_inside)
  }
}

test "Young Lena says that she's going after her mother, until she meets lift and circles" {
  set_time_limit(10m)
  var page = visit_unseen()
  page.run(100)
  while page.twin.followed()?.id != 26 { page.follow_next() }

  expect page.tab.is_visible("Young Lena")
  expect page.advice() == "The lift is fading. Watching for another bird to climb."
  page.run(4)
  for _ in 0..18 {
    expect page.advice() == "Going after Mother Lena."
    page.run(1)
  }

  expect page.advice() == "Feels the air rising, and is circling in it."
}

fn brightness(color: TestColor) -> Int { (Int(color.r) + Int(color.g) + Int(color.b)) / 3 }

test "a sunbeam passes a wisp and reaches the ground, and then stops at the cloud" {
  set_time_limit(15m)
  var page = visit()
  skyline = page.surface(6400)
  middle = in_meters(Cloud.over(6400 * meter, 100, page.twin.journey.ground).at)
  (face, below, above) = (skyline - vec2(0, 220), middle - vec2(0, 300), middle + vec2(0, 300))

  // This is just clear of the beam, which leans the other way.
  shred = middle + vec2(190, 0)
  [plain_below, plain_above, plain_shred] =
    [below, above, shred].map(place => Int(page.color(place).r)) else never

  page.hold_sun(face)
  page.run(15)
  page.draw()
  expect page.color(face).g > 70 and page.color(below).r > plain_below + 25
  expect page.color(shred).r > plain_shred + 20

  page.run(11)
  page.draw()
  expect page.color(above).r > plain_above + 25 and page.color(middle + vec2(280, 0)).r > 110
  expect page.color(below).r < plain_below

  // The ground still glows red, but the patch's gold has gone.
  expect page.color(face).g < 40
}

// The mean brightness of the snow around x, from far enough down to miss any stranded crane.
fn Visit.snow_at(self, x: Int) -> Int {
  [-20, 0, 20].sum(offset => brightness(@color(@surface(x + offset) - vec2(0, 170)))) / 3
}

test "on day 4, a cloud, its shadow and a crane inside one are plain to see, on a phone too" {
  set_time_limit(20m)
  var page = visit_unseen()
  page.hurry()
  page.run(411)
  page.pause()
  [near, far] = copy page.twin.journey.clouds else never
  inside = page.twin.journey.birds.cranes.filter(bird => cloud.is_in_cloud(bird.at, [near]))
  expect page.twin.journey.stage is :fourth and not inside.is_empty()

  for (width, height) in [(390, 780), (960, 600)] {
    page.resize(width, height)
    page.draw()
    middle = in_meters(far.at)
    expect page.color(middle).r > page.color(middle - vec2(0, 300)).r + 50
    edge = far.at.x / meter + 350
    expect page.snow_at(edge - 50) < page.snow_at(edge + 50) - 30
  }

  expect brightness(page.color(in_meters(near.at) - vec2(150, 0))) < 175
  for bird in inside {
    expect is_white(page.color(page.twin.scene().poses[bird.id].at))
  }
}
