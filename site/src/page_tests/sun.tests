// The mouse, a finger and the arrow keys hold the sun.
import shading { vec2 }
import test_tabs { css, wait }
import ../rules/land { meter }
import ../rules/players { evening }
import ./visit {
  Visit, first_hint, first_tip, frame, in_shade, move_on, visit_ending, visit_unseen,
}

with test_tabs

// Only a crane that's in the air can be followed.
fn Visit.can_follow(self, name: Str) -> Bool {
  for _ in 0..48 {
    @tab.press("f")
    if @tab.texts(css(".portrait h2")).any(shown => shown == name) { return true }
  }

  false
}

test "the right button doesn't hold the sun" {
  set_time_limit(10m)
  tab = visit_unseen().tab
  tab.right_click(css("canvas"))
  expect tab.is_visible(first_hint)
}

test "one finger holds the sun, until it's lifted, interrupted or joined by another" {
  set_time_limit(20m)
  var page = visit_unseen()
  (x, y) = page.pixel_of(page.surface(6400))
  air = page.surface(6400) + vec2(-150, 700)
  page.tab.finger_down(css("canvas"), x - 300.0, y)
  page.tab.finger_move(css("canvas"), x, y)
  page.run(2)
  page.draw()
  expect page.color(air).r > page.color(air + vec2(600, 0)).r + 40
  expect not page.tab.is_visible("See the whole ridge")

  each(
    page.tab.finger_up(),
    page.tab.cancel_touch(),
    page.tab.finger_down(css("canvas"), x, y + 100.0, finger: 2),
  )
  page.run(4)
  page.draw()
  expect page.color(air).r < page.color(air + vec2(600, 0)).r + 20
}

test "the finger that's left from a pinch doesn't hold the sun" {
  set_time_limit(10m)
  var page = visit_unseen()
  (x, y) = page.pixel_of(page.surface(3000))
  page.tab.finger_down(css("canvas"), x - 20.0, y)
  page.tab.finger_down(css("canvas"), x + 100.0, y, finger: 2)
  page.tab.finger_up(finger: 2)
  page.tab.finger_move(css("canvas"), x, y)
  page.run(100)
  expect page.shows_same_fat()
}

test "the arrow keys hold the sun as a pointer does" {
  set_time_limit(30m)
  var page = visit_unseen()
  for _ in 0..7 { page.tab.press("right") }
  page.run(2)
  page.draw()
  air = page.surface(6400) + vec2(-150, 700)
  expect page.color(air).r > page.color(air + vec2(600, 0)).r + 40

  page.tab.press("up")
  page.run(4)
  page.draw()
  expect page.color(air).r < page.color(air + vec2(600, 0)).r + 20
}

test "an arrow key goes on from where the mouse was, so the ground between keeps its count" {
  set_time_limit(10m)
  page = visit_unseen()
  page.tab.point_at(css("canvas"), 768.0, 420.0)
  page.tab.pointer_down()
  wait(2s)
  page.tab.pointer_up()
  page.tab.press("right")
  wait(1s)
  expect page.advice() == first_tip
  wait(500ms)
  expect page.advice() == move_on
  wait(2.5s)
  expect page.advice() == in_shade
}

// Only sun on dry land gathers a wisp, which takes three frames in a hurry.
test "a new autumn lets go of the sun, and an arrow key goes on from where it was last held" {
  set_time_limit(15m)
  page = visit_ending()

  // On the first day, this is the shore, and a step to the left is well out on the lake.
  page.tab.point_at(css("canvas"), 140.0, 420.0)
  page.tab.pointer_down()
  page.tab.press_in("Next autumn", "enter")
  wait(1s + frame * 5)
  expect page.advice() == first_tip

  page.tab.press("left")
  wait(frame * 4)
  expect page.advice() == first_tip

  page.tab.press("right")
  wait(frame * 4)
  expect page.advice() == move_on
}

test "at 1440 by 600, some number of presses of Right lifts Father Kolyma before sunset" {
  set_time_limit(15m)
  var page = visit_unseen()
  page.resize(1440, 600)
  page.hurry()
  page.run(301)
  bird = page.twin.journey.birds.cranes[19]
  expect page.twin.journey.clock == evening + 1
  expect bird.activity is :stranded and bird.at.x / meter == 15_183

  // Each place gets three seconds of the journey.
  for _ in 0..5 {
    page.tab.press("right")
    wait(frame * 3)
  }

  page.pause()
  expect page.can_follow("Father Kolyma")
}

test "a key that's held down sweeps the sun past the stranded cranes" {
  set_time_limit(15m)
  var page = visit_unseen()
  page.hurry()
  page.run(290)
  expect page.stranded_across().count(x => 0.55 < x < 0.7) >= 2

  // These steps reach the far shore. With stops they would end on the lake, where no wisp gathers.
  page.tab.key_down("right")
  for _ in 0..12 { page.tab.key_repeat("right") }
  page.tab.key_up("right")
  wait(frame * 4)
  expect page.advice() == move_on
}
