// The player moves the camera, by hand or by a marker.
import shading { Vec2, vec2 }
import test_tabs { css }
import ./visit { Visit, first_hint, is_white, visit_unseen, window_size }

with test_tabs

// Whether the cranes in the middle of the window are drawn where they should be. That leaves out
// any that a neighbor's dark wing could cover.
fn Visit.shows_same_cranes(self) -> Bool {
  scene = @twin.scene()
  places = scene.poses
    .filter(pose => scene.poses.count(other => (other.at - pose.at).length() < 65) == 1)
    .map(pose => pose.at + vec2(0, 23) * pose.standing)
    .filter(place => (scene.window.uv(place) - 0.5).length() < 0.35)
  places.size >= 3 and places.all(place => is_white(@color(place)))
}

test "the wheel moves the camera, and a button brings it back" {
  set_time_limit(10m)
  tab = visit_unseen().tab
  tab.scroll_by(css("canvas"), 0.0, -300.0)
  tab.click("See the whole ridge")
  expect not tab.is_visible("See the whole ridge")
}

test "two fingers zoom about their middle, and drag the picture along" {
  set_time_limit(10m)
  var page = visit_unseen()
  page.tab.finger_down(css("canvas"), 300.0, 330.0)
  page.tab.finger_down(css("canvas"), 400.0, 330.0, finger: 2)
  page.tab.finger_move(css("canvas"), 510.0, 300.0, finger: 2)
  page.tab.finger_move(css("canvas"), 310.0, 300.0)

  // They're twice as far apart, and their middle has gone from (350, 330) to (410, 300).
  page.twin.drag_camera(vec2(410, 300) / window_size, vec2(60, -30) / window_size, 2)
  page.draw()
  expect page.tab.is_visible("See the whole ridge") and page.shows_same_cranes()

  // If either finger held the sun, the cranes would soon part from the twin's.
  page.run(100)
  expect page.shows_same_fat()
}

// Each key is pressed a different number of times from its opposite, so none can be left out.
test "the keys zoom, and move the camera every way that two fingers can" {
  set_time_limit(10m)
  var page = visit_unseen()
  presses: List<(Str, Int, Vec2, F32)> = [
    ("z", 4, vec2(0, 0), 1.25),
    ("x", 1, vec2(0, 0), 0.8),
    ("shift+left", 3, vec2(0.1, 0), 1),
    ("shift+right", 1, vec2(-0.1, 0), 1),
    ("shift+down", 2, vec2(0, -0.1), 1),
    ("shift+up", 1, vec2(0, 0.1), 1),
  ]

  for (key, times, shift, zoom) in presses {
    for _ in 0..times {
      page.tab.press(key)
      page.twin.drag_camera(vec2(0.5, 0.5), shift, zoom)
    }
  }

  page.draw()
  expect page.tab.is_visible("See the whole ridge") and page.shows_same_cranes()
  expect page.tab.is_visible(first_hint)
}

test "on a phone, a marker counts the stranded cranes that are out of view, and leads to them" {
  set_time_limit(20m)
  var page = visit_unseen()
  page.resize(390, 780)
  page.hurry()
  page.run(460)
  page.pause()

  // The camera is still catching up with the flock.
  page.run(40)
  hidden = page.stranded_across().filter(x => x < 0)
  label = "{hidden.size} stranded cranes to the left"
  expect page.twin.journey.stage is :fourth and hidden.size > 2
  expect page.tab.texts(css(".marker")) == ["{hidden.size}"] and page.tab.is_visible(label)
  expect page.tab.bounding_box(label).x < 20.0

  page.resize(960, 600)
  page.run(1)
  expect page.tab.count(css(".marker")) == 0

  // Back on the phone, the nearest crane is dragged to the middle, and the camera stays there.
  page.resize(390, 780)
  page.run(1)
  nearest = page.stranded_across().filter(x => x < 0).max() else never
  each(page.tab.click(label), page.tab.press_in(label, "enter"))
  page.twin.drag_camera(vec2(0.5, 0.5), vec2(0.5 - nearest, 0), 1)
  page.run(20)
  expect page.tab.is_visible("See the whole ridge") and not page.tab.is_visible(label)
  expect page.tab.count(css(".at-left")) == min(page.stranded_across().count(x => x < 0), 1)

  page.resume()
  page.tab.click("See the whole ridge")
  page.twin.watch_stage()
  while page.twin.journey.sunshine() > 0 { page.run(1) }
  expect page.stranded_across().any(x => x < 0) and page.tab.count(css(".marker")) == 0
  page.resize(960, 600)
  page.run(1)
  expect page.tab.count(css(".marker")) == 0

  // This advice is only for a player who has never shone the sun.
  while page.twin.journey.stage is :fourth { page.run(4) }
  expect page.tab.is_visible(first_hint)
}
