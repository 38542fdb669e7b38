// The tally and the advice, as the days go by.
import test_tabs { css, wait }
import ./visit { Visit, first_hint, first_tip, in_shade, move_on, visit, visit_unseen }

with test_tabs

// The labels of the figures that are in the warning color.
fn Visit.warnings(self) -> List<Text> { @tab.texts(css(".tally .urgent dt")) }

test "the page counts the cranes through a day, reports at nightfall, and starts the next" {
  set_time_limit(30m)
  var page = visit()
  page.run(60)
  cranes = page.twin.journey.birds.cranes
  waiting = cranes.count(bird => bird.activity is :waiting(_))
  flying = cranes.count(bird => bird.is_airborne())
  fat = cranes.sum(bird => bird.fat) / 48
  expect page.tab.is_visible("Day 1 of 5 · Larch Ridge, 2,650 m")
  expect page.tab.is_visible(first_hint)
  expect page.tally() == ["{waiting}", "{flying}", "{48 - waiting - flying}", "{fat} g"]

  while not page.twin.journey.is_day_done() { page.run(8) }
  expect page.tab.is_visible("48 cranes reached Mirror Tarn.")
  page.draw()
  (moon, night_sky) =
    (page.tab.color_at(css("canvas"), 641.0, 81.0), page.tab.color_at(css("canvas"), 300.0, 250.0))
  expect moon.r > 180 and night_sky.b < 100

  page.run(40)
  expect page.tab.is_visible("Day 2 of 5 · The Three Sisters, 3,350 m")
}

test "the fat is in the warning color while it's low, and dawn leaves the stranded behind" {
  set_time_limit(15m)
  var page = visit_unseen()
  page.hurry()
  page.run(260)
  expect page.figure("Fat") == "257 g" and not page.warnings().has("Fat")

  page.run(20)
  expect page.figure("Fat") == "196 g" and page.warnings() == ["Stranded", "Fat"]

  page.run(80)
  expect page.tab.is_visible("Day 4 of 5 · The White Wall, 5,000 m")
  expect page.figure("Stranded") is none and page.figure("Left behind") == "8"
  expect page.figure("Fat") == "276 g" and page.warnings().is_empty()
}

test "the page says that the sun has set while a crane is still flying, and then says nothing" {
  set_time_limit(15m)
  var page = visit_unseen()
  page.hurry()
  page.run(324)
  expect page.tab.is_visible("Day 3 of 5 · Wind Horse Pass, 4,200 m")
  expect page.figure("Flying") == "1" and page.figure("Across") == "40"
  expect page.figure("Stranded") == "7"
  expect page.advice() == "The sun has set, and the slopes are cooling."

  page.run(16)
  expect page.figure("Flying") == "0" and page.figure("Stranded") == "8" and page.advice() == ""
}

test "the page says to move on while a wisp gathers, and then that the patch is in shade" {
  set_time_limit(10m)
  var page = visit_unseen()
  page.hold_sun(page.surface(6300))
  page.run(8)
  expect page.advice() == first_tip
  page.run(8)
  expect page.advice() == move_on
  page.run(12)
  expect page.advice() == in_shade

  // A followed crane's portrait takes the place of other advice, but not of this.
  page.tab.press("f")
  expect page.tab.is_visible("Mother Alazeya") and page.tab.is_visible(in_shade)
  page.let_go()
  expect not page.tab.is_visible(in_shade)
}

test "sun that's held from the moment that the page opens takes its full time to raise a cloud" {
  set_time_limit(10m)
  page = visit_unseen()
  page.tab.point_at(css("canvas"), 420.0, 420.0)
  page.tab.pointer_down()
  wait(2.5s)
  expect page.advice() == first_tip
  wait(2s)
  expect page.advice() == move_on
  wait(2s)
  expect page.advice() == in_shade
}

test "the page says to wait while the only stranded crane is in shade, and then to warm it" {
  set_time_limit(15m)
  var page = visit_unseen()
  page.hurry()
  while not page.twin.outlook().are_all_stranded_shaded { page.run(1) }
  expect page.advice() == "1 crane has no fat left. Wait for the cloud to pass."
  while page.twin.outlook().are_all_stranded_shaded { page.run(1) }
  expect page.advice().ends_with("no fat left. Warm the ground there before sunset.")
}
