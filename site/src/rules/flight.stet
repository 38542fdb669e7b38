// Moves a crane through one tick. Nothing else changes a crane's height or burns its fat, so the
// price of climbing is kept here. Speeds are in centimeters for each tick.
import math { tau }
import ./air { Lift, is_possible_lift }
import ./course { Course }
import ./crane { Crane, Heading, flap_climb, ticks_per_turn, true_glide }
import ./land { Land, Point, meter, plot_width }

// A circling crane flies slowly through the air, so it sinks less than it would in a glide.
pub const circling_sink = 130
pub const worthwhile_climb = 110
const brisk_climb = 220

// A landing crane steepens or flattens its descent by this much in a tick.
const sink_change = 25

// A spiral is tight enough to fit between the farthest place and the shore. It's slow enough that
// its gentlest descent is still no flatter than a glide, and its steepest loses 198 m in a turn.
const widest_spiral = 55 * meter
const spiral_pace = 800
const gentlest_descent = 150
const steepest_descent = 450

// `lift` is how far the air rises where the crane is.
pub fn fly(bird: Crane, lift: Lift, course: Course) -> Crane {
  proved require is_possible_lift(lift, bird.at)
  claim never panics
  claim is_paid_for(bird, result, lift) and glides_for_height(bird, result, lift)
  claim result.fat == bird.fat - (if bird.activity is :flapping and bird.fat > 0 { 1 } else { 0 })
  claim is_sound_move(bird, result, course.ground) and result.activity == bird.activity
  claim spirals_down(bird, result, lift, course.ground)
  claim wastes_no_height(bird, result, lift, course)
  claim result.ticks == bird.ticks.saturating_add(1)

  ground = course.ground
  flaps = bird.activity is :flapping and bird.fat > 0
  rise = lift + (if flaps { flap_climb } else { -sink(bird, lift, course) })
  wanted = skimming(bird, ground)
    else Point { x: bird.at.x + run(bird, lift, ground), height: bird.at.height + rise }
  at = if bird.is_airborne() { stopped_by(ground, bird.at, wanted) } else { bird.at }
  Crane {
    ..bird,
    at,
    fat: if flaps { bird.fat - 1 } else { bird.fat },
    heading: next_heading(bird, bird.at.height - at.height),
    ticks: bird.ticks.saturating_add(1),
    idle_ticks: if rise < worthwhile_climb {
      bird.idle_ticks.saturating_add(1)
    } else {
      max(bird.idle_ticks - rise / brisk_climb, 0)
    },
    run: at.x - bird.at.x,
    rise: at.height - bird.at.height,
  }
}

// Gaining height outside rising air costs at least a gram. And wherever a crane is, it never gains
// more than the air gave it and its fat bought, so a feeble updraft is no way to climb for free.
pub spec fn is_paid_for(before: Crane, after: Crane, lift: Int) -> Bool {
  gained = after.at.height - before.at.height
  burned = before.fat - after.fat
  burned >= 0
    and (burned >= 1 or gained <= 0 or lift > 0)
    and gained <= max(lift, 0) + burned * flap_climb
}

// Whatever a crane believes, it glides no farther than the height that it loses through the air
// will carry it, to within a centimeter of that height.
pub spec fn glides_for_height(before: Crane, after: Crane, lift: Int) -> Bool {
  flown = after.at.x - before.at.x
  sunk = before.at.height + lift - after.at.height
  match after.activity {
    :gliding(_) => flown == 0 or 0 < flown * 100 < (sunk + 1) * true_glide
    :spiraling(_) => flown == 0 or flown.abs() * 100 < (sunk + 1) * true_glide
    else => true
  }
}

// Up to the crest, a glider gets all that the air gives it, wherever it's going, less the cost of
// its glide, unless the ground holds it up. No other crane loses more than that, or than it would
// by circling. That leaves out a spiral, which is only over the lake, and a spent crane that's
// touching down.
pub spec fn wastes_no_height(before: Crane, after: Crane, lift: Int, course: Course) -> Bool {
  crest_x = course.crest_x else return true
  if before.at.x > crest_x { return true }

  sunk = before.at.height + lift - after.at.height
  cost = before.nature.pace * 100 / true_glide
  match after.activity {
    :gliding(_) => sunk == cost or (sunk < cost and course.ground.clearance(after.at) <= 0)
    :flapping | :circling => sunk <= max(cost, circling_sink)
    :spent => sunk <= cost or course.ground.clearance(before.at) <= 0
    else => true
  }
}

// Whatever the air does, a spiraling crane loses 1.5 m or touches down, and it never strays farther
// than 55 m from its place. It loses at most 200 m in a turn. Its heading can't show that if the
// air takes it down a whole turn in one tick.
pub spec fn spirals_down(before: Crane, after: Crane, lift: Int, ground: Land) -> Bool {
  :spiraling(place) = after.activity else return true
  lost = before.at.height - after.at.height
  turned = (after.heading - before.heading).floor_mod(ticks_per_turn)
  (lost >= 150 or (lost >= 0 and ground.clearance(after.at) <= 0))
    and min(before.at.x, place.x - 55 * meter) <= after.at.x
    and after.at.x <= max(before.at.x, place.x + 55 * meter)
    and (lost * ticks_per_turn <= turned * 200 * meter or lift < -180 * meter)
}

// It's the same crane with the same beliefs, it hasn't gone underground, and it only moves or
// burns fat if it's in the air. The climb that others see is the height that it really gained.
pub spec fn is_sound_move(before: Crane, after: Crane, ground: Land) -> Bool {
  after.id == before.id
    and after.nature == before.nature
    and (ground.clearance(before.at) < 0 or ground.clearance(after.at) >= 0)
    and (after.activity is :flapping | :circling | :gliding(_) | :spiraling(_) | :spent
      or (after.at == before.at and after.fat == before.fat))
    and after.rise == after.at.height - before.at.height
}

// A spent crane that touches water skims on to the shore. It goes no farther than the next plot in
// a tick, or it could overshoot into the bank and be stopped short of it.
fn skimming(bird: Crane, ground: Land) -> Point? {
  if bird.activity is not :spent or ground.clearance(bird.at) > 0 { return none }
  if ground.cover(bird.at.x) is not :water { return none }
  next_plot = (bird.at.x / plot_width + 1) * plot_width
  Point { ..bird.at, x: min(bird.at.x + bird.nature.pace / 2, next_plot) }
}

// The ground stops a crane and never pushes it up, which would be height for nothing. The ends of
// the land stop it too.
fn stopped_by(ground: Land, from: Point, to: Point) -> Point {
  if 0 <= to.x <= ground.length() and ground.clearance(to) >= 0 { return to }
  Point { x: from.x, height: max(to.height, min(from.height, ground.ground(from.x))) }
}

// How fast a crane that isn't flapping falls through the air around it.
fn sink(bird: Crane, lift: Lift, course: Course) -> Int {
  claim result >= 0

  gliding = bird.nature.pace * 100 / true_glide
  match bird.activity {
    :circling => circling_sink
    :gliding(target) if target.goal is :roost and not course.is_crest_ahead(bird.at.x) =>
      max(gliding, landing_sink(bird, target.at, lift, course.ground))
    :spiraling(place) => spiraling_sink(bird, place, lift)
    else => gliding
  }
}

// Past the crest, once the lake is in plain view, a crane gradually spills the height that it
// doesn't need.
fn landing_sink(bird: Crane, place: Point, lift: Int, ground: Land) -> Int {
  last_sink = lift - bird.rise
  margin = min(ground.clearance(bird.at) / 2, 150 * meter)
  if not ground.is_clear(bird.at.raised(-margin), place) { return last_sink - sink_change }

  ticks_left = max((place.x - bird.at.x).ceil_div(bird.nature.pace), 1)
  min((bird.at.height - place.height) / ticks_left, last_sink + sink_change)
}

// A spiraling crane spills whatever the air gives it, and eases its descent as it nears the water.
fn spiraling_sink(bird: Crane, place: Point, lift: Lift) -> Int {
  descent = min((bird.at.height - place.height) / 10, steepest_descent)
  max(max(descent, gentlest_descent) + lift, gentlest_descent)
}

fn run(bird: Crane, lift: Lift, ground: Land) -> Int {
  match bird.activity {
    :circling => circling_run(bird, lift)
    :flapping => flapping_run(bird, ground)
    :gliding(target) if target.goal is :roost =>
      (target.at.x - bird.at.x).clamp(0, bird.nature.pace)
    :spiraling(place) => spiraling_run(bird, place)
    :spent => bird.nature.pace / 2
    else => bird.nature.pace
  }
}

// The cosine and the sine of each heading, in thousandths.
const circle: List<(Int, Int)> = List.filled_by(ticks_per_turn, heading => {
  angle = tau * F64(heading) / F64(ticks_per_turn)
  ((angle.cos() * 1000.0).round().to_int_clamped(), (angle.sin() * 1000.0).round().to_int_clamped())
})

// A crane can't see the middle of a column. It edges outward in proportion to the lift that it
// feels, so each turn moves its circle toward the stronger side.
fn circling_run(bird: Crane, lift: Lift) -> Int {
  (forward, outward) = circle[bird.heading]
  (forward * bird.nature.pace + outward * lift * 3 / 2) / 1000
}

fn spiraling_run(bird: Crane, place: Point) -> Int {
  (_, along) = circle[(bird.heading + 1) % ticks_per_turn]
  (place.x + along * spiral_radius(bird, place) / 1000 - bird.at.x).clamp(-spiral_pace, spiral_pace)
}

// A spiral closes in just above the water, so that the crane touches down at its place.
pub fn spiral_radius(bird: Crane, place: Point) -> Int {
  ((bird.at.height - place.height - 6 * meter) * 2).clamp(0, widest_spiral)
}

// A flapping crane slows down for steep ground, so that it has time to climb over it.
fn flapping_run(bird: Crane, ground: Land) -> Int {
  var speed = bird.nature.pace * 3 / 4
  for ahead in [40 * meter, 120 * meter, 240 * meter] {
    shortfall = ground.ground(bird.at.x + ahead) + ahead / 2 - bird.at.height
    if shortfall > 0 { speed = min(speed, ahead * flap_climb / shortfall) }
  }

  speed
}

// Where sinking air takes a spiraling crane down too fast, it turns faster too.
fn next_heading(bird: Crane, lost: Int) -> Heading {
  match bird.activity {
    :circling => (bird.heading + 1) % ticks_per_turn
    :spiraling(_) => (bird.heading + lost.ceil_div(steepest_descent)) % ticks_per_turn
    else => 0
  }
}
