// The end of a journey, and the start of the next.
import shading { Vec2, vec2 }
import test_tabs { BoundingBox, BrowserTab, css, wait }
import ../camera
import ../rules/land { meter }
import ../rules/route { Stage }
import ../words
import ./visit { Visit, visit_ending, visit_unseen }

with test_tabs

// The box around a place that a standing crane, or its ring, would fill.
fn Visit.box_around(self, place: Vec2) -> BoundingBox {
  ((left, top), (right, bottom)) =
    (@pixel_of(place + vec2(-95, 120)), @pixel_of(place + vec2(95, 0)))
  BoundingBox { x: left, y: top, width: right - left, height: bottom - top }
}

// A journey can end on any day, with a crane on that day's crest.
fn expect_ending_in_the_sky(tab: BrowserTab, width: Int, height: Int) {
  tab.resize(width, height)
  ending = tab.bounding_box(css(".ending"))
  expect tab.bounding_boxes(css("header > *")).all(words => not words.overlaps(ending))
  expect ending.x >= 0 and ending.y >= 0 and ending.x + ending.width <= F64(width)

  aspect = F32(width) / F32(height)
  for stage in Stage.all {
    window = camera.overview(stage, aspect, 0).lens(aspect)
    crane_top = window.uv(vec2(0, F32(stage.crest_height + 120))).y * F32(height)
    expect ending.y + ending.height < F64(crane_top)
  }
}

test "stranded cranes are pointed out, and the journey ends with a count and begins again" {
  set_time_limit(15m)
  var page = visit_unseen()
  page.hurry()
  while page.twin.journey.census().stranded < 3 { page.run(4) }
  stranded = page.twin.journey.census().stranded
  expect page.tab.is_visible(
    "{stranded} cranes have no fat left. Warm the ground there before sunset."
  )
  expect page.tab.texts(css(".tally .urgent dd")).first() == "{stranded}"

  page.draw()
  stage = page.twin.journey.stage
  snow = page.color(page.surface(stage.start().x / meter + stage.crest_at) - vec2(0, 60))
  expect snow.r > 100 and snow.b > 150

  while not page.twin.journey.is_over() { page.run(4) }
  expect page.tab.is_visible("{page.twin.journey.census().roosting} of 48 cranes reached the marsh")
  expect page.tab.is_visible(words.cost(page.twin.journey.burned))
  wait(30s)
  expect page.tab.is_visible("Day 1 of 5 · Larch Ridge, 2,650 m")
    and not page.tab.is_visible("Next autumn")
}

test "the ending's button fades the picture, and then starts a new journey at the same pace" {
  set_time_limit(15m)
  var page = visit_unseen()
  page.hurry()
  page.run(660)
  expect page.tab.is_visible("7 of 48 cranes reached the marsh")
  expect page.tab.is_visible("The crossing cost them 41.6 kg of fat.")
  expect page.figure("Left behind") is not none and page.tab.count(css("canvas.faded")) == 0

  page.tab.click("Next autumn")
  wait(500ms)
  expect page.tab.count(css("canvas.faded")) == 1 and page.tab.is_visible(css(".ending"))

  wait(750ms)
  expect page.tab.is_visible("Day 1 of 5 · Larch Ridge, 2,650 m")
  expect not page.tab.is_visible(css(".ending")) and page.figure("Left behind") is none
  expect page.tab.attribute("Hurry", "aria-pressed") == "true"
}

test "the ending covers no crane, and no day's skyline, in a window of any usual size" {
  set_time_limit(15m)
  var page = visit_ending()
  for (width, height) in [(960, 600), (390, 780)] {
    page.resize(width, height)
    page.run(2)
    ending = page.tab.bounding_box(css(".ending"))
    start = page.twin.journey.stage.start().x / meter
    skyline = List.filled_by(240, plot => page.surface(start + plot * 20))
    for place in skyline + page.twin.scene().poses.map(pose => pose.at) {
      expect not ending.overlaps(page.box_around(place))
    }
  }

  for width in [320, 390, 568, 641, 780, 899, 900, 1280, 1600] {
    for height in [320, 400, 539, 540, 599, 600, 719, 720, 1080] {
      if width >= 568 or height >= 540 { expect_ending_in_the_sky(page.tab, width, height) }
    }
  }
}
