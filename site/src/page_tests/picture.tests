// What the GPU draws, read back a pixel at a time.
import shading { vec2 }
import test_tabs { TestColor }
import ../rules/cloud { Cloud }
import ../rules/land { meter }
import ../scene/forest
import ../scene/lens { in_meters }
import ../scene/trails
import ./visit { Visit, is_white, visit, visit_unseen }

with test_tabs

fn brightness(color: TestColor) -> Int { (Int(color.r) + Int(color.g) + Int(color.b)) / 3 }

// The mean brightness of the snow around x, from far enough down to miss any stranded crane.
fn Visit.snow_at(self, x: Int) -> Int {
  [-20, 0, 20].sum(offset => brightness(@color(@surface(x + offset) - vec2(0, 170)))) / 3
}

test "the skyline is where the rules have the ground, with blue ranges behind it" {
  set_time_limit(10m)
  page = visit()
  for x in [4250, 6100, 6400] {
    expect page.color(page.surface(x) - vec2(0, 50)).b < 95
    expect page.color(page.surface(x) + vec2(0, 90)).b > 100
  }
}

test "the lakes are turquoise, and trees stand out above the skyline" {
  set_time_limit(10m)
  page = visit()
  for x in [2600, 7200] {
    water = page.color(page.surface(x) - vec2(0, 85))
    expect water.g > water.r + 25 and water.b > 110
  }

  tall = forest.plant(page.twin.journey.ground)
    .filter(tree => 3750 < tree.root.x < 4200 and tree.height * 0.4 > tree.depth + 8)
  expect not tall.is_empty()
  for tree in tall {
    expect page.color(tree.root + vec2(0, tree.height * 0.4)).b < 95
  }
}

test "every crane is drawn where it is" {
  set_time_limit(10m)
  page = visit()
  poses = page.twin.scene().poses
  expect poses.any(pose => pose.standing == 1) and poses.any(pose => pose.standing < 0.01)
  for pose in poses {
    expect is_white(page.color(pose.at + vec2(0, 23) * pose.standing))
  }
}

test "climbs leave pale coils, glides leave bluish threads, and flapping leaves embers" {
  set_time_limit(10m)
  page = visit()
  coils = page.trail_colors(mark => mark.color == trails.coil and mark.strength > 0.5)
  threads = page.trail_colors(mark => mark.color == trails.thread and mark.strength > 0.4)
  embers = page.trail_colors(mark => mark.color == trails.ember)
  expect coils.count(color => color.r > 150 and color.g > 150) > 8
  expect threads.count(color => color.b > color.g > 135) > 8
  expect embers.count(color => color.r > color.b) > 8
}

test "a press brings a shaft of sun down on the slope, which glows after it's gone" {
  set_time_limit(40m)
  var page = visit()
  skyline = page.surface(6400)
  (face, edge, air) = (skyline - vec2(0, 150), skyline - vec2(0, 25), skyline + vec2(-120, 500))
  (dark_face, cold_edge, dim_air) = (page.color(face), page.color(edge), page.color(air))

  page.hold_sun(face)
  page.run(12)
  page.draw()
  expect page.color(face).r > dark_face.r + 50 and page.color(air).r > dim_air.r + 30

  page.let_go()
  page.run(6)
  page.draw()
  expect page.color(edge).r > cold_edge.r + 50 and page.color(air).r < dim_air.r + 10
}

test "a sunbeam passes a wisp and reaches the ground, and then stops at the cloud" {
  set_time_limit(15m)
  var page = visit()
  skyline = page.surface(6400)
  middle = in_meters(Cloud.over(6400 * meter, 100, page.twin.journey.ground).at)
  (face, below, above) = (skyline - vec2(0, 220), middle - vec2(0, 300), middle + vec2(0, 300))

  // This is just clear of the beam, which leans the other way.
  shred = middle + vec2(190, 0)
  [plain_below, plain_above, plain_shred] =
    [below, above, shred].map(place => Int(page.color(place).r)) else never

  page.hold_sun(face)
  page.run(15)
  page.draw()
  expect page.color(face).g > 70 and page.color(below).r > plain_below + 25
  expect page.color(shred).r > plain_shred + 20

  page.run(11)
  page.draw()
  expect page.color(above).r > plain_above + 25 and page.color(middle + vec2(280, 0)).r > 110
  expect page.color(below).r < plain_below

  // The ground still glows red, but the patch's gold has gone.
  expect page.color(face).g < 40
}

test "on day 4, a cloud, its shadow and a crane inside one are plain to see, on a phone too" {
  set_time_limit(20m)
  var page = visit_unseen()
  page.hurry()
  page.run(411)
  page.pause()
  [near, far] = copy page.twin.journey.clouds else never
  inside = page.twin.journey.birds.cranes.filter(bird => cloud.is_in_cloud(bird.at, [near]))
  expect page.twin.journey.stage is :fourth and not inside.is_empty()

  for (width, height) in [(390, 780), (960, 600)] {
    page.resize(width, height)
    page.draw()
    middle = in_meters(far.at)
    expect page.color(middle).r > page.color(middle - vec2(0, 300)).r + 50
    edge = far.at.x / meter + 350
    expect page.snow_at(edge - 50) < page.snow_at(edge + 50) - 30
  }

  expect brightness(page.color(in_meters(near.at) - vec2(150, 0))) < 175
  for bird in inside {
    expect is_white(page.color(page.twin.scene().poses[bird.id].at))
  }
}
