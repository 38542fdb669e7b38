import ../words
import ./crane { Target }
import ./helpers {
  after_mother, climber, cloud_at, course_to, glide_to, glider, mother_lena, plain, point,
  target_at, warmed, young_lena,
}
import ./route { Stage }

// The way over the plain, or over ground that's made from it.
fn across(ground: Land) -> Course { course_to(9500, ground) }

fn plain_with_lake() -> Land {
  var ground = plain()
  for plot in 455..495 { ground.plots[plot].cover = :water }
  ground
}

// One crane, a tick later.
fn advanced(
  bird: Crane,
  course: Course = across(plain()),
  lift: Int = 0,
  flock: [Crane] = [],
  clouds: [Cloud] = [],
) -> Crane {
  advance(bird, Senses { lift, flock, course, clouds })
}

// ## The whole flock

// Crosses the plain while steady columns rise from these places.
fn crossed(places: [Int], ticks: Int = 2400) -> Flock {
  ground = plain_with_lake()
  above = warmed(ground, places)
  var birds = Flock(point(500, 0), ground, 1)
  for _ in 0..ticks { birds.tick(above, across(ground), []) }
  birds
}

fn burned(birds: Flock) -> Int {
  crossed([], ticks: 0).cranes.sum(bird => bird.fat) - birds.cranes.sum(bird => bird.fat)
}

test "families leave one after another" {
  birds = crossed([], ticks: 70)
  expect birds.cranes.filter(bird => bird.is_airborne()).map(bird => bird.id) == [0, 1, 2, 3, 4, 5]
}

test "a staircase of columns saves most of the fat that a crossing costs" {
  (unaided, aided) = (crossed([]), crossed([900, 2800, 4700]))
  expect (unaided.cranes + aided.cranes).all(bird => bird.activity is :roosting)
  expect burned(aided) * 4 < burned(unaided)
}

test "nobody heads for a column until one crane has blundered into it, and then many do" {
  ground = plain_with_lake()
  above = warmed(ground, [900, 2600])
  var birds = Flock(point(500, 0), ground, 1), is_found = false, followers = Set<Int>()
  for _ in 0..1200 {
    birds.tick(above, across(ground), [])
    for bird in birds.cranes {
      if bird.activity is :gliding(target)
          and target.goal is :climber(_)
          and target.at.x > 2000 * meter {
        expect is_found
        followers.add(bird.id)
      }
    }

    if birds.cranes.any(bird => bird.activity is :circling and bird.at.x > 2000 * meter) {
      is_found = true
    }
  }

  expect followers.size > flock_size / 2
}

test "dawn feeds the cranes at the lake, and leaves the others behind" {
  bird = Crane { id: 4, at: point(9500, 0), activity: :roosting, fat: 100, ticks: 500 }
  expect woken(bird) == Crane { ..bird, activity: :waiting(59), fat: 190, ticks: 0 }
  expect woken(Crane { ..bird, activity: :stranded }) == Crane { ..bird, activity: :left_behind }
}

// ## Meeting lift

// Ground that falls as a glide does, from 1,000 m to a cliff at x = 1,600 m.
fn falling_away() -> Land {
  var ground = plain()
  for plot in 0..80 {
    ground.plots[plot].height = 1000 * meter - plot * land.plot_width * 2 / 11
  }

  ground
}

test "a crane with no fat, three seconds into a glide that's 40 m up, circles in lift" {
  ground = falling_away()
  activity = glide_to(2400, :slope)
  at = ground.surface(1000 * meter).raised(40 * meter)
  var bird = Crane { id: 0, at, activity, fat: 0, nature: Nature { pace: 1100 } }
  for _ in 0..45 {
    bird = advanced(bird, across(ground))
    expect bird.activity is :gliding(_) and 39 * meter < ground.clearance(bird.at) < 41 * meter
  }

  expect advanced(bird, across(ground), lift: 4 * meter).activity == :circling
}

test "a glider that meets lift inside a cloud circles and climbs as it would in clear air" {
  (above, clouds) = (warmed(plain(), [2000]), [cloud_at(2000, 400)])
  var bird = Crane { ..glider(0, 1700, 400, target_at(3000, :slope)), ticks: 30 }
  var ticks_climbing = 0
  for _ in 0..100 {
    lift = above.lift(plain(), bird.at)
    expect advanced(bird, lift: lift, clouds: clouds) == advanced(bird, lift: lift)
    bird = advanced(bird, lift: lift, clouds: clouds)
    if sight.is_climbing(bird) and cloud.is_in_cloud(bird.at, clouds) { ticks_climbing += 1 }
  }

  expect ticks_climbing > 15 and bird.at.height > 600 * meter
}

// ## Going after a mother

test "a young crane that's half a turn from the way ahead finishes the turn, and then goes" {
  flock = [glider(mother_lena, 1200, 600, target_at(2000, :slope))]
  var bird = Crane { ..climber(young_lena, 1000, 600), heading: 22 }
  for _ in 0..22 {
    bird = advanced(bird, lift: 530, flock: flock)
    expect bird.activity is :circling
  }

  expect advanced(bird, lift: 530, flock: flock).activity == after_mother(2000, :slope)
}

test "a young crane says that it's going after its mother, seen or not, until it circles" {
  flock = [climber(1, 2000, 500), glider(mother_lena, 1200, 500, target_at(2000, :climber(1)))]
  above = warmed(plain(), [2000])
  var bird = Crane { ..climber(young_lena, 1000, 500), nature: Nature { caution: 400 * meter } }
  bird = advanced(bird, lift: 530, flock: flock)

  // From here on, cloud hides her mother.
  clouds = [cloud_at(1500)]
  while bird.activity is :gliding(_) {
    expect words.doing(bird) == "Going after Mother Lena."
    expect sight.mothers_target(bird, flock, plain(), clouds) is none
    bird = advanced(bird, lift: above.lift(plain(), bird.at), flock: flock, clouds: clouds)
  }

  expect bird.at.x > 1700 * meter
  expect words.doing(bird) == "Feels the air rising, and is circling in it."
}

// ## Spiraling down

type OverLake = Int where -route.lake_radius * meter <= it < route.lake_radius * meter
type TooHigh = Int where 20 * meter < it <= 3000 * meter
type Draft = Int where -10 * meter <= it <= 920

// Sends a crane to a place `offset` from the middle of the lake, which it reaches `height` too
// high. Returns how many turns it takes to come down, and the crane that has roosted.
fn spiraled(offset: Int, height: Int, course: Course, lift: fn(Point) -> air.Lift) -> (Int, Crane) {
  place = course.ground.surface(course.roost.x + offset)
  target = Target { at: place, goal: :roost }
  var bird = Crane { id: 0, at: place.raised(height), activity: :gliding(target), fat: 7 }
  var last_moved = bird.at, turn_began = bird.at, turns = 0
  loop {
    next = advanced(bird, course, lift: lift(bird.at))
    expect next.fat == 7 and course.ground.cover(next.at.x) is :water
    if next.activity is :roosting { return (turns, next) }

    expect next.activity is :spiraling(_) and next.rise < 0 and not sight.is_climbing(next)
    if next.at.x != bird.at.x { last_moved = next.at }
    expect last_moved.height - next.at.height <= 20 * meter
    expect turn_began.height - next.at.height <= 200 * meter
    if next.heading < bird.heading { (turn_began, turns) = (next.at, turns + 1) }
    bird = next
  }
}

test "a crane that's 460 m too high takes over two turns to its place, with sun on the shore" {
  (ground, stage) = (route.survey(1), Stage.all[each(0..5)])
  lake = stage.roost()
  side = each(-1, 1)
  above = warmed(ground, [lake.x / meter + side * each(360, 460, 560)])
  (turns, bird) =
    spiraled(side * 260 * meter, 460 * meter, stage.course(ground), at => above.lift(ground, at))
  expect turns >= 2 and ground.clearance(bird.at) == 0
  expect (bird.at.x - lake.x - side * 260 * meter).abs() < 5 * meter
}

test "from anywhere over the lake, in any air, a spiral ends on the water near the crane's place" (
  offset: OverLake,
  height: TooHigh,
  lift: Draft,
) {
  (ground, lake) = (route.survey(1), Stage.fourth.roost())
  (_, bird) = spiraled(offset, height, Stage.fourth.course(ground), _ => lift)
  expect (bird.at.x - lake.x - offset).abs() <= 60 * meter + 55 * meter
  if lift >= -meter and offset.abs() <= farthest_place { expect bird.at.x == lake.x + offset }
}

// ## Rescues

// Beyond the crest, a crane may leave for the lake before it has climbed 100 m.
fn expect_rescue(stranded: Crane, course: Course) {
  above = warmed(course.ground, [stranded.at.x / meter])
  var bird = stranded, ticks = 0
  while bird.at.height <= stranded.at.height + 100 * meter and bird.activity is not :roosting {
    bird = advanced(bird, course, lift: above.lift(course.ground, bird.at))
    ticks += 1
    expect bird.activity is not :stranded and ticks < 400
  }
}

test "warming the ground under a stranded crane lifts it off for nothing, even from snow" {
  ground = plain(each(land.Cover.rock, land.Cover.snow))
  above = warmed(ground, [2000])
  var bird = Crane { id: 0, at: point(2000, 0), activity: :stranded, fat: 0 }
  for _ in 0..300 {
    bird = advanced(bird, across(ground), lift: above.lift(ground, bird.at))
  }

  expect bird.at.height > 300 * meter and bird.fat == 0
}

test "sunlight lifts a stranded crane 100 m from anywhere on dry land, or gets it home" (
  stage: Stage,
  seed: u16,
) {
  set_time_limit(120s)
  ground = route.survey(seed)
  for x in stage.start().x / meter + seed % 70..stage.roost().x / meter by 70 {
    if ground.cover(x * meter) is :water { continue }
    start = ground.surface(x * meter)
    hatched = hatch(x % flock_size, start, ground, seed)
    expect_rescue(Crane { ..hatched, at: start, activity: :stranded, fat: 0 }, stage.course(ground))
  }
}

test "a spent crane over the morning's lake soon stops, where sunlight can lift it" (
  stage: Stage,
  seed: u16,
) {
  set_time_limit(120s)
  ground = route.survey(seed)
  (course, cold) = (stage.course(ground), Air(ground))
  for from_shore in Int(seed) % 90..2 * route.lake_radius by 90 {
    start = ground.surface(stage.start().x + (from_shore - route.lake_radius) * meter)
    hatched = hatch(from_shore % flock_size, start, ground, seed)
    var bird = Crane { ..hatched, at: start.raised(seed % 5000), activity: :spent, fat: 0 }
    for _ in 0..150 {
      bird = advanced(bird, course, lift: cold.lift(ground, bird.at))
    }

    expect bird.activity is :stranded
    expect_rescue(bird, course)
  }
}
