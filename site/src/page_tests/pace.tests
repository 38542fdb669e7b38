// Pause, Hurry and the help, which all change how time passes.
import test_tabs { BrowserTab, becomes_true, css, open_tab, role, wait }
import ./visit { Visit, in_shade, move_on, visit_ending, visit_unseen }

with test_tabs

fn Visit.shows_same_tally(self) -> Bool {
  count = @twin.journey.census()
  @tally() == ["{count.waiting}", "{count.flying}", "{count.roosting}", "{count.mean_fat} g"]
}

fn read_help(tab: BrowserTab, time: Duration, by_keys: Bool = false) {
  if by_keys { tab.press("?") } else { tab.click("How it works") }
  wait(time)
  if by_keys { tab.press("escape") } else { tab.click("Back to the cranes") }
}

test "the world can be paused and hurried" {
  set_time_limit(10m)
  var page = visit_unseen()
  page.pause()
  wait(30s)
  expect page.tab.attribute("Pause", "aria-pressed") == "true" and page.shows_same_fat()

  page.tab.press("h")
  wait(5s)
  expect not page.shows_same_fat()
  page.twin.step(20)
  expect page.shows_same_fat()
}

test "the help opens and closes" {
  set_time_limit(10m)
  tab = visit_unseen().tab
  tab.click("How it works")
  expect tab.is_visible("A staircase of warm air") and tab.is_visible("Shine farther left")
  expect tab.screen().contains("with short touches of your sunlight")
  expect tab.screen().contains("A young crane that sees its mother gliding ahead leaves its climb")
  tab.click("Back to the cranes")
  expect not tab.is_visible("A staircase of warm air")
}

test "the help opens at its beginning, in a window that's too short for all of it" {
  tab = open_tab("/")
  tab.resize(each(390, 740), each(340, 600))
  tab.press("?")
  expect tab.bounding_box(role(:heading, "A staircase of warm air")).y
    > tab.bounding_box(role(:dialog)).y
}

test "nobody leaves the lake while the help is open" {
  set_time_limit(10m)
  page = visit_unseen()
  page.tab.click("How it works")
  wait(3s)
  expect page.tally().first() == "9"

  page.tab.click("Back to the cranes")
  wait(3s)
  expect page.tally().first() == "7"
}

// The twin knows nothing of the help, so the page only matches it if no time passed there.
test "at every pace, the help takes no time from the journey, which goes on at that pace" {
  set_time_limit(10m)
  var page = visit_unseen()
  for (key, speed) in [("h", F32(4)), ("p", 0), ("p", 1)] {
    page.tab.press(key)
    page.speed = speed
    for by_keys in [false, true] {
      read_help(page.tab, 6s, by_keys)
      page.run(12)
      expect page.shows_same_tally()
    }
  }
}

test "with Pause on or the help open, no wisp gathers and no cloud ages" {
  set_time_limit(10m)
  (stop, resume) = each(("p", "p"), ("?", "escape"))
  var page = visit_unseen()
  page.hold_sun(page.surface(6300))
  for (frames, expected) in [(16, move_on), (12, in_shade), (72, in_shade)] {
    page.tab.press(stop)
    wait(21s)
    page.tab.press(resume)
    page.run(frames)
    expect page.advice() == expected
  }

  page.run(6)
  expect page.advice() != in_shade
}

test "the help takes no time from the 25 s wait for the next autumn, or from the fade after it" {
  set_time_limit(15m)
  tab = visit_ending().tab
  wait(20s)
  read_help(tab, 30s)
  wait(3s)
  expect tab.is_visible("Next autumn") and tab.count(css("canvas.faded")) == 0
  expect becomes_true(2.5s, () => tab.count(css("canvas.faded")) == 1)

  read_help(tab, 5s)
  expect tab.is_visible("Next autumn")
  wait(1.5s)
  expect tab.is_visible("Day 1 of 5 · Larch Ridge, 2,650 m") and not tab.is_visible("Next autumn")
}
