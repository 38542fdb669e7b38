// The places that a crane might glide to. It judges each one by its own idea of how well it glides,
// and knows nothing of the sinking air on the way or of whether the lift will last.
import ./cloud { Cloud }
import ./course { Course }
import ./crane { Crane, Target }
import ./land { Land, Length, Point, meter, plot_width }
import ./sight { climbers_in_sight, is_climbing, is_seen_climbing, sees_climbing }

// A crane wants to arrive over a slope with this much room to turn.
pub const arrival_height = 150 * meter

// A climber that's nearer than this is in the same column.
const shortest_hop = 480 * meter
const longest_search = 1400 * meter
const search_step = 100 * meter

// The target lies ahead, and gliding as well as the crane believes it can would get it there, over
// all the ground on the way.
pub spec fn appears_reachable(bird: Crane, target: Point, ground: Land) -> Bool {
  would_reach(bird, target, 0, ground)
}

// A crane rounds against itself, so it may miss a target that it would reach by under a centimeter.
pub spec fn is_in_reach(bird: Crane, target: Point, ground: Land) -> Bool {
  would_reach(bird, target, 1, ground)
}

spec fn would_reach(bird: Crane, target: Point, margin: Int, ground: Land) -> Bool {
  bird.at.x <= target.x
    and would_clear(bird, target.x, target.height + margin)
    and every k, plot in ground.plots {
      x = k * plot_width
      if bird.at.x < x <= target.x { would_clear(bird, x, plot.height + margin) }
    }
}

spec fn would_clear(bird: Crane, x: Int, height: Int) -> Bool {
  (x - bird.at.x) * 100 <= (bird.at.height - height) * bird.nature.believed_glide
}

// The target is a real journey away, and just above the ground. Any crane could reach one that was
// under its own feet.
pub spec fn is_a_hop(bird: Crane, target: Point, ground: Land) -> Bool {
  target.x >= bird.at.x + shortest_hop and ground.clearance(target) == arrival_height
}

// The target is a hop away, right under a member of the flock that's seen to be climbing.
pub spec fn is_witnessed(
  bird: Crane,
  target: Target,
  flock: [Crane],
  ground: Land,
  clouds: [Cloud],
) -> Bool {
  any other in flock {
    is_seen_climbing(bird, other, ground, clouds)
      and target.goal == :climber(other.id)
      and target.at.x == other.at.x
      and is_a_hop(bird, target.at, ground)
  }
}

// A crane can't turn back, so if it has passed its place in the lake, it comes down where it is.
pub spec fn own_place(bird: Crane, course: Course) -> Point {
  course.ground.surface(max(course.roost.x + bird.nature.place_offset, bird.at.x))
}

// It can't reach its place in the lake, any climb that it sees ahead, or any slope that's worth a
// try.
pub spec fn has_nothing_in_reach(
  bird: Crane,
  flock: [Crane],
  course: Course,
  clouds: [Cloud],
) -> Bool {
  not is_in_reach(bird, own_place(bird, course), course.ground)
    and has_no_climb_in_reach(bird, flock, course.ground, clouds)
    and has_no_slope_in_reach(bird, course)
}

spec fn has_no_climb_in_reach(bird: Crane, flock: [Crane], ground: Land, clouds: [Cloud]) -> Bool {
  every other in flock {
    if is_seen_climbing(bird, other, ground, clouds) { not can_hop_to(bird, other.at.x, ground) }
  }
}

spec fn has_no_slope_in_reach(bird: Crane, course: Course) -> Bool {
  farthest = min(bird.at.x + longest_search, course.roost.x)
  every x in 0..=farthest {
    if (farthest - x) % search_step == 0 { not can_hop_to(bird, x, course.ground) }
  }
}

pub spec fn can_hop_to(bird: Crane, x: Length, ground: Land) -> Bool {
  x >= bird.at.x + shortest_hop
    and is_in_reach(bird, ground.surface(x).raised(arrival_height), ground)
}

// Whether the crane expects to clear the ground all the way, and arrive with this much to spare.
pub fn expects_to_reach(bird: Crane, target: Point, spare: Size, ground: Land) -> Bool {
  claim if result { appears_reachable(bird, target, ground) }
  claim if spare == 0 and is_in_reach(bird, target, ground) { result }
  claim never panics

  if target.x < bird.at.x { return false }
  loss = ((target.x - bird.at.x) * 100).ceil_div(bird.nature.believed_glide)
  height = bird.at.height - loss - spare
  spec (run, glide) = (target.x - bird.at.x, bird.nature.believed_glide)
  prove every k, plot in ground.plots {
    (x, along) = (k * plot_width, k * plot_width - bird.at.x)
    is_cleared = plot.height * run <= bird.at.height * (run - along) + height * along
    if 0 < along <= run {
      if is_cleared {
        would_clear(bird, x, plot.height)
      } else {
        spare > 0 or not would_clear(bird, x, plot.height + 1)
      }
    }
  } by {
    compare_slopes(
      run,
      loss + spare,
      k * plot_width - bird.at.x,
      bird.at.height - plot.height,
      glide,
    )
  }

  height >= target.height and ground.is_clear(bird.at, Point { x: target.x, height })
}

// A line falls by `loss` over `run`, past ground that's `along` it and `depth` below its start.
proof fn compare_slopes(run: Int, loss: Int, along: Int, depth: Int, glide: Int) {
  spec is_on_the_way = 0 < along <= run and glide > 0
  spec line_clears = loss * along <= depth * run

  // If the line clears the ground, so does a flatter glide.
  claim if is_on_the_way and line_clears and run * 100 <= loss * glide {
    along * 100 <= depth * glide
  }

  // If a glide clears it by a centimeter, so does a line that ends less than that much lower.
  claim if is_on_the_way and along * 100 <= (depth - 1) * glide and (loss - 1) * glide < run * 100 {
    line_clears
  }
}

// The glide to the crane's own place in tonight's lake, if it expects to get there.
pub fn to_own_place(bird: Crane, course: Course) -> Target? {
  claim if result is some(target) {
    appears_reachable(bird, target.at, course.ground)
      and target.goal is :roost
      and target.at == own_place(bird, course)
      and course.ground.clearance(target.at) == 0
  } else {
    not is_in_reach(bird, own_place(bird, course), course.ground)
  }

  at = course.ground.surface(max(course.roost.x + bird.nature.place_offset, bird.at.x))
  if expects_to_reach(bird, at, 0, course.ground) { Target { at, goal: :roost } } else { none }
}

// Where a hop to x would end, if the crane expects to get there with this much to spare.
fn hop_to(bird: Crane, x: Length, ground: Land, spare: Size = 0) -> Point? {
  if x < bird.at.x + shortest_hop { return none }
  at = ground.surface(x).raised(arrival_height)
  if expects_to_reach(bird, at, spare, ground) { at } else { none }
}

// The foot of the most promising climb in sight. A crane likes a fast climb, and one that's far on.
pub fn best_climb(
  bird: Crane,
  flock: [Crane],
  spare: Size,
  ground: Land,
  clouds: [Cloud],
) -> Target? {
  claim if result is some(target) {
    appears_reachable(bird, target.at, ground)
      and is_witnessed(bird, target, flock, ground, clouds)
      and not target.is_after_mother
  } else {
    spare > 0 or has_no_climb_in_reach(bird, flock, ground, clouds)
  }

  claim result == favorite(bird, climbers_in_sight(bird, flock, ground, clouds), spare, ground).0

  var best: Target? = none, best_promise = 0
  for k, other in flock {
    invariant (best, best_promise)
      == favorite(bird, climbers_in_sight(bird, flock[..k], ground, clouds), spare, ground)
    invariant if best is none {
      best_promise == 0 and (spare > 0 or has_no_climb_in_reach(bird, flock[..k], ground, clouds))
    }

    promise = other.at.x - bird.at.x + other.rise * 300
    if promise <= best_promise or not is_climbing(other) { continue }

    at = hop_to(bird, other.at.x, ground, spare) else continue
    if sees_climbing(bird, other, ground, clouds) {
      (best, best_promise) = (Target { at, goal: :climber(other.id) }, promise)
    }
  }

  best
}

// The same choice and its promise, for a crane that's only told of the climbers that it sees.
spec fn favorite(bird: Crane, climbers: [Crane], spare: Size, ground: Land) -> (Target?, Int) {
  other = climbers.last() else return (none, 0)
  earlier = favorite(bird, climbers[..climbers.size - 1], spare, ground)
  ahead = other.at.x - bird.at.x
  promise = ahead + other.rise * 300
  at = ground.surface(other.at.x).raised(arrival_height)
  if ahead >= shortest_hop and promise > earlier.1 and expects_to_reach(bird, at, spare, ground) {
    (Target { at, goal: :climber(other.id) }, promise)
  } else {
    earlier
  }
}

// The climb or the slope that another crane is making for. That shows where to go, and not that
// there's lift, so unless one of the `climbers` that this crane sees is there, it's a slope to try.
pub fn same_hop(bird: Crane, hers: Target, climbers: [Crane], course: Course) -> Target? {
  claim if result is some(target) {
    appears_reachable(bird, target.at, course.ground)
      and is_a_hop(bird, target.at, course.ground)
      and match target.goal {
        :climber(id) => hers.goal is :climber(_)
          and (target.at.x - hers.at.x).abs() < shortest_hop
          and any other in climbers { other.id == id and other.at.x == target.at.x }
        :slope => target.at.x == hers.at.x <= course.roost.x
        :roost => false
      }
  } else {
    hers.at.x > course.roost.x or not can_hop_to(bird, hers.at.x, course.ground)
  }

  at = try hop_to(bird, hers.at.x, course.ground)

  // The bird that she saw has moved on around its circle, and may have left the climb to others.
  in_her_climb = climbers.filter(other => {
    hers.goal is :climber(_)
      and (other.at.x - at.x).abs() < shortest_hop
      and hop_to(bird, other.at.x, course.ground) is not none
  })

  if in_her_climb.min_by(other => (other.at.x - at.x).abs()) is some(other) {
    return Target { at: try hop_to(bird, other.at.x, course.ground), goal: :climber(other.id) }
  }

  if at.x <= course.roost.x { Target { at, goal: :slope } } else { none }
}

// The farthest slope, short of the roost, that the crane can go and try.
pub fn farthest_slope(bird: Crane, course: Course) -> Target? {
  claim if result is some(target) {
    appears_reachable(bird, target.at, course.ground)
      and target.goal is :slope
      and is_a_hop(bird, target.at, course.ground)
      and target.at.x <= course.roost.x
      and not target.is_after_mother
  } else {
    has_no_slope_in_reach(bird, course)
  }

  var x = min(bird.at.x + longest_search, course.roost.x)
  while x >= bird.at.x + shortest_hop {
    if hop_to(bird, x, course.ground) is some(at) { return Target { at, goal: :slope } }
    x -= search_step
  }

  none
}
