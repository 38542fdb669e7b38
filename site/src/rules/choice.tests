import ./crane { Nature }
import ./helpers {
  after_mother, climber, cloud_at, course_to, father_lena, glide_to, glider, mother_lena,
  mother_maya, plain, plain_with_wall, point, target_at, wisp_at, young_lena,
}

fn choice_of(
  bird: Crane,
  flock: [Crane] = [],
  lift: Int = 0,
  ground: Land = plain(),
  clouds: [Cloud] = [],
) -> Activity? {
  choose(bird, Senses { lift, flock, course: course_to(9000, ground), clouds })
}

// A glide of 1,100 m costs 200 m, and has to end 150 m up.
test "a crane leaves for another's climb once it's high enough, and no sooner" {
  flock = [climber(1, 2100, 800)]
  expect choice_of(climber(0, 1000, 350), flock) == glide_to(2100, :climber(1))
  expect choice_of(climber(0, 1000, 349), flock) is none
  expect choice_of(Crane { ..climber(0, 1000, 350), heading: 20 }, flock) is none
}

test "a hopeful crane leaves too low, and a cautious one climbs on" {
  flock = [climber(1, 2100, 800)]
  hopeful = Crane { ..climber(0, 1000, 260), nature: Nature { believed_glide: 1000 } }
  cautious = Crane { ..climber(0, 1000, 440), nature: Nature { caution: 100 * meter } }
  expect choice_of(hopeful, flock) == glide_to(2100, :climber(1))
  expect choice_of(cautious, flock) is none
  expect choice_of(Crane { ..cautious, idle_ticks: 44 }, flock) == glide_to(2100, :climber(1))
}

test "a crane doesn't glide into a ridge, even if it can see a climber beyond" {
  ridge = plain_with_wall(1500, 400)
  expect choice_of(climber(0, 1000, 450), [climber(1, 2100, 900)], ground: ridge) is none
}

test "a cautious crane doesn't glide into a ridge either" {
  cautious = Crane { ..climber(0, 1000, 450), nature: Nature { caution: 50 * meter } }
  flock = [climber(1, 2100, 900)]
  expect choice_of(cautious, flock) == glide_to(2100, :climber(1))
  expect choice_of(cautious, flock, ground: plain_with_wall(1500, 400)) is none
}

test "a crane prefers the faster climb, and ignores those behind it or in its own column" {
  useless = [climber(1, 300, 500), climber(2, 1200, 500)]
  useful = [
    climber(3, 2100, 500, rise: 150),
    climber(4, 2000, 500),
    climber(5, 2200, 500, rise: 150),
  ]
  expect choice_of(climber(0, 1000, 900), useless) is none
  expect choice_of(climber(0, 1000, 900), useful) == glide_to(2000, :climber(4))
}

test "at the top, with nobody to follow, a crane waits a while and then goes searching" {
  bird = Crane { ..climber(0, 1000, 350), nature: Nature { patience: 2 }, idle_ticks: 60 }
  expect choice_of(bird, lift: circling_sink) is none
  expect choice_of(bird, lift: 0) == glide_to(2100, :slope)
  expect choice_of(Crane { ..bird, idle_ticks: 88 }, lift: circling_sink) == glide_to(2100, :slope)
}

test "a crane circles when it feels lift, even if it's stranded" {
  activity = each(Activity.flapping, Activity.spent, Activity.stranded, glide_to(3000, :slope))
  bird = Crane { id: 0, at: point(1000, 100), activity, ticks: 30 }
  expect choice_of(bird, lift: 240) == :circling
  expect choice_of(bird, lift: 239) is none
}

test "a crane that misjudges has to flap, or comes down if it has no fat" {
  short = Crane { id: 0, at: point(1000, 49), activity: glide_to(1500, :climber(1)) }
  too_late = Crane { ..short, at: point(1500, 150) }
  expect choice_of(short) == :flapping and choice_of(too_late) == :flapping
  expect choice_of(Crane { ..short, fat: 0 }) == :spent
  expect choice_of(Crane { id: 0, at: point(1000, 0), activity: :spent }) == :stranded
}

test "a crane heads for the roost when it can, and only roosts in that lake" {
  home = glide_to(9000, :roost)
  expect choice_of(climber(0, 7900, 200), [climber(1, 8400, 500)]) == home
  expect choice_of(climber(0, 7900, 199)) is none

  down = Crane { id: 0, at: point(8900, 0), activity: home }
  expect choice_of(down, ground: plain(:water)) == :roosting
  expect choice_of(down, ground: plain(:rock)) == :flapping
  expect choice_of(Crane { ..down, at: point(4000, 0) }, ground: plain(:water)) == :flapping
}

test "a crane with no fat doesn't give up on a target that's in reach, however low it is" {
  ridge = plain_with_wall(1000, 500)
  activity = each(Activity.spent, Activity.flapping, glide_to(1000, :climber(1)))
  skimming = Crane { id: 0, at: point(1000, 510), activity, fat: 0 }
  expect choice_of(skimming, ground: ridge) == glide_to(2400, :slope)
  expect choice_of(skimming, [climber(1, 2100, 800)], ground: ridge) == glide_to(2100, :climber(1))
}

test "a low glider with no fat holds its glide, even if only another target is in reach" {
  ridge = plain_with_wall(1000, 500)
  activity = glide_to(each(1500, 5000), :climber(1))
  expect choice_of(Crane { id: 0, at: point(1000, 510), activity, fat: 0 }, ground: ridge) is none
}

test "a spent crane lands in the lake, and doesn't drift over it" {
  bird = Crane { id: 0, at: point(8800, 100), activity: :spent, fat: 0 }
  expect choice_of(bird, ground: plain(:water)) == glide_to(9000, :roost)
}

// If it kept setting off, the night would wait for it forever.
test "a glide that touches the ground with no fat ends there, whatever seems in reach" {
  bird = Crane { id: 0, at: point(1000, 500), activity: glide_to(2400, :slope), fat: 0 }
  expect choice_of(bird, ground: plain_with_wall(1000, 500)) == :stranded
}

test "a crane spirals if it comes to its place over 20 m up, or finds itself there" {
  (lake, spiral) = (plain(:water), Activity.spiraling(point(9000, 0)))
  arriving = Crane { id: 0, at: point(8988, 21), activity: glide_to(9000, :roost) }
  expect choice_of(arriving, lift: each(0, 900), ground: lake) == spiral
  expect choice_of(Crane { ..arriving, at: point(9000, 20) }, ground: lake) is none
  expect choice_of(Crane { ..arriving, at: point(8987, 400) }, ground: lake) is none
  expect choice_of(climber(0, 9000, 21), ground: lake) == spiral
}

test "a crane does just what it would if a climber that a cloud hides weren't there" {
  bird = Crane { ..climber(0, 1000, 500), idle_ticks: each(0, 60) }
  flock = [climber(1, 2000, 500)]
  expect choice_of(bird) != glide_to(2000, :climber(1))
  expect choice_of(bird, flock, clouds: [cloud_at(each(1000, 1500, 2000))]) == choice_of(bird)
  for clear in [cloud_at(1500, 200), cloud_at(1500, 800), wisp_at(1500)] {
    expect choice_of(bird, flock, clouds: [clear]) == glide_to(2000, :climber(1))
  }
}

test "a crane that has set off toward a climb glides on when cloud comes between" {
  bird = Crane { id: 0, at: point(1000, 500), activity: glide_to(2000, :climber(1)) }
  expect choice_of(bird, [climber(1, 2000, 500)], clouds: [cloud_at(each(1000, 1500, 2000))])
    is none
}

// The high ground reaches beyond every slope that the crane would try.
test "a low glider with no fat glides on too, when cloud hides the only climb in its reach" {
  var ground = plain()
  for plot in 0..125 { ground.plots[plot].height = (1000 - plot * 4) * meter }
  bird = Crane { id: 0, at: point(1000, 840), activity: glide_to(3000, :climber(1)), fat: 0 }
  flock = [climber(1, 3000, 840)]
  expect choice_of(Crane { ..bird, activity: :spent }, ground: ground) is none
  expect choice_of(bird, flock, ground: ground) is none
  expect choice_of(bird, flock, ground: ground, clouds: [cloud_at(2000, 840)]) is none
}

test "a crane with nothing to go on picks the same slope, with a cloud ahead or without" {
  bird = Crane { ..climber(0, 1000, 350), idle_ticks: 60 }
  expect choice_of(bird, clouds: [cloud_at(each(1000, 1500, 2100), 400)]) == glide_to(2100, :slope)
}

// ## Going after a mother

// Young Lena is at x = 1,000 m, and has just come round to face the way ahead.
fn young(height: Int, caution: Int = 0) -> Crane {
  Crane { ..climber(young_lena, 1000, height), nature: Nature { caution: caution * meter } }
}

// Her mother is gliding 200 m ahead of her, toward x.
fn mother_of(bird: Crane, x: Int, goal: crane.Goal) -> Crane {
  glider(mother_lena, bird.at.x / meter + 200, bird.at.height / meter, target_at(x, goal))
}

test "a young crane goes after its mother without its spare height, and a father doesn't" {
  bird = young(500, caution: 400)
  flock = [climber(1, 2000, 500), mother_of(bird, 2000, :climber(1))]
  expect choice_of(bird, flock, lift: 530) == after_mother(2000, :climber(1))
  expect choice_of(Crane { ..bird, id: father_lena }, flock, lift: 530) is none
}

test "a young crane takes its mother's climb, though it would have picked a farther one" {
  (bird, climbers) = (young(1000), [climber(1, 1800, 1000), climber(2, 2600, 1000)])
  expect choice_of(bird, climbers + [mother_of(bird, 1800, :climber(1))])
    == after_mother(1800, :climber(1))
  expect choice_of(bird, climbers + [climber(mother_lena, 1050, 1000)])
    == glide_to(2600, :climber(2))
}

test "a young crane goes to try its mother's slope, once it faces the way ahead" {
  bird = young(600)
  flock = [mother_of(bird, 2000, :slope)]
  expect choice_of(bird, flock, lift: 530) == after_mother(2000, :slope)
  expect choice_of(Crane { ..bird, heading: each(1, 22, 43) }, flock, lift: 530) is none
}

test "a mother who's in cloud, flapping or behind draws nobody away, and nor does another glider" {
  bird = young(600)
  mother = mother_of(bird, 2000, :slope)
  expect choice_of(bird, [mother], lift: 530, clouds: [cloud_at(1500, 600)]) is none
  other = each(
    Crane { ..mother, activity: :flapping },
    Crane { ..mother, at: point(800, 600) },
    Crane { ..mother, id: father_lena },
    Crane { ..mother, id: mother_maya },
  )
  expect choice_of(bird, [other], lift: 530) is none
}

test "a young crane makes for its own place in the lake, wherever its mother is going" {
  bird = Crane { ..young(800), at: point(7600, 800), nature: Nature { place_offset: 100 * meter } }
  on_the_way = climber(1, 8400, 800)
  expect choice_of(bird, [on_the_way, mother_of(bird, 8900, :roost)]) == after_mother(9100, :roost)
  expect choice_of(bird, [on_the_way, mother_of(bird, 8400, :climber(1))]) == glide_to(9100, :roost)
}

// A glide of 1,100 m costs 200 m, and has to end 150 m up.
test "a young crane doesn't go after its mother until its height appears sufficient" {
  goal = each(crane.Goal.slope, crane.Goal.climber(1))
  flock = [climber(1, 2100, 900), mother_of(young(600), 2100, goal)]
  expect choice_of(young(350, caution: 400), flock) == after_mother(2100, goal)
  expect choice_of(young(349, caution: 400), flock) is none
  expect choice_of(young(450), flock, ground: plain_with_wall(1500, 400)) is none
}

test "a young crane that can't get where its mother is going chooses as it would without her" {
  bird = young(350)
  mother = each(mother_of(bird, 9000, :roost), mother_of(bird, 3000, :slope))
  expect choice_of(bird, [mother]) is none
  expect choice_of(bird, [mother, climber(1, 2000, 500)]) == glide_to(2000, :climber(1))
}

test "a young crane stays in its climb if that's where its mother is going" {
  bird = young(600, caution: 400)
  expect choice_of(bird, [mother_of(bird, 1480, :slope)]) == after_mother(1480, :slope)
  expect choice_of(bird, [
    mother_of(bird, 1479, :climber(1)),
    climber(1, 1479, 600),
    climber(2, 1900, 600),
  ]) is none
}

test "a young crane aims under the climber that's now nearest to where its mother is going" {
  bird = young(1000)
  mother = mother_of(bird, 2000, :climber(1))
  expect choice_of(bird, [mother, climber(1, 1900, 900), climber(2, 2300, 900)])
    == after_mother(1900, :climber(1))

  // The bird that she saw has gone on to the next climb.
  expect choice_of(bird, [mother, climber(1, 2900, 900), climber(2, 2100, 900)])
    == after_mother(2100, :climber(2))
}

test "to a young crane, a climb that only its mother has seen is a slope to try" {
  bird = young(600)
  (mother, to_try) = (mother_of(bird, 2000, :climber(1)), after_mother(2000, :slope))
  expect choice_of(bird, [mother, climber(1, 2000, 600)], clouds: [cloud_at(2000, 600)]) == to_try
  expect choice_of(bird, [mother, climber(1, 2000, 600, rise: 0)]) == to_try
  expect choice_of(bird, [mother, climber(1, 2480, 600)]) == to_try
}

test "a mother only draws her young one out of a climb" {
  activity = each(
    Activity.flapping,
    Activity.waiting(0),
    Activity.spent,
    glide_to(1000, :slope),
    glide_to(2400, :slope),
    glide_to(2400, :climber(1)),
  )
  bird = Crane { ..young(600), activity, ticks: 30 }
  expect choice_of(bird, [mother_of(bird, 2000, :slope)]) == choice_of(bird)
}

test "a glide after a mother is an ordinary one, whatever she does next" {
  bird = Crane { ..young(600), activity: after_mother(2000, :slope), ticks: 30 }
  expect choice_of(bird, [mother_of(bird, 1600, :slope)]) is none
  expect choice_of(bird, [Crane { ..mother_of(bird, 2000, :slope), activity: :flapping }]) is none
  expect choice_of(bird, lift: 240) == :circling
  expect choice_of(bird, [climber(1, 2600, 600)]) == glide_to(2600, :climber(1))
  expect choice_of(Crane { ..bird, at: point(2000, 600) }) == glide_to(3400, :slope)
}

test "a mother doesn't wait for her young one, or go after it" {
  mother = Crane { ..climber(mother_lena, 1000, 600), idle_ticks: each(0, 60) }
  gliding = glider(young_lena, 1200, 600, target_at(2000, :slope))
  expect choice_of(mother, [each(young(200), gliding)]) == choice_of(mother)
}
