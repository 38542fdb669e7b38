// The player follows a crane, and reads its portrait.
import shading { vec2 }
import test_tabs { css }
import ../rules/cloud
import ../words
import ./visit { is_white, visit_unseen }

with test_tabs

test "a followed crane is named, and is seen close up inside a ring" {
  set_time_limit(10m)
  var page = visit_unseen()
  page.tab.click("Follow a crane")
  page.twin.follow_next()
  page.run(12)
  page.draw()
  bird = page.twin.journey.birds.cranes[0]
  at = page.twin.scene().poses[0].at
  expect page.tab.is_visible("Mother Alazeya") and page.tab.is_visible(words.doing(bird))
  expect page.tab.is_visible(
    "{(bird.at.height / 100).with_commas()} m up, with {bird.fat} g of fat"
  )
  expect is_white(page.color(at))
  expect page.color(at + vec2(0, 72)).r > page.color(at + vec2(0, 72)).b

  page.tab.click("See the whole ridge")
  expect not page.tab.is_visible("Mother Alazeya")
}

test "F goes through the 39 cranes that are flying as the page opens, and then starts again" {
  set_time_limit(10m)
  var page = visit_unseen()
  page.pause()
  expect page.figure("Flying") == "39"
  for (presses, name) in [(1, "Mother Alazeya"), (38, "Young Omolon"), (1, "Mother Alazeya")] {
    for _ in 0..presses { page.follow_next() }
    expect page.tab.texts(css(".portrait h2")) == [name]
  }
}

test "a followed crane says when it's in cloud" {
  set_time_limit(15m)
  var page = visit_unseen()
  page.hurry()
  while page.twin.journey.stage is not :third or page.twin.journey.clock < 200 { page.run(2) }
  for _ in 0..4 { page.follow_next() }

  var answers = Set<Bool>()
  while answers.size < 2 {
    page.run(1)
    bird = page.twin.followed() else never
    is_inside = cloud.is_in_cloud(bird.at, page.twin.journey.clouds)
    expect page.tab.is_visible("In cloud, and can't see the others.") == is_inside
    answers.add(is_inside)
  }
}

test "Young Lena says that she's going after her mother, until she meets lift and circles" {
  set_time_limit(10m)
  var page = visit_unseen()
  page.run(100)
  while page.twin.followed()?.id != 26 { page.follow_next() }

  expect page.tab.is_visible("Young Lena")
  expect page.advice() == "The lift is fading. Watching for another bird to climb."
  page.run(4)
  for _ in 0..18 {
    expect page.advice() == "Going after Mother Lena."
    page.run(1)
  }

  expect page.advice() == "Feels the air rising, and is circling in it."
}
