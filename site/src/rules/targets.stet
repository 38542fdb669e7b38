// The places that a crane might glide to. It judges each one by its own idea of how well it glides,
// and knows nothing of the sinking air on the way or of whether the lift will last.
import ./crane { Crane, Target }
import ./land { Land, Point, meter, plot_width }
import ./sight { is_seen_climbing, sees_climbing }

// A crane wants to arrive over a slope with this much room to turn.
pub const arrival_height = 150 * meter

// A climber that's nearer than this is in the same column.
const shortest_hop = 480 * meter
const longest_search = 1400 * meter

// The target lies ahead, and gliding as well as the crane believes it can would get it there, over
// all the ground on the way.
pub spec fn appears_reachable(bird: Crane, target: Point, ground: Land) -> Bool {
  bird.at.x <= target.x
    and would_clear(bird, target.x, target.height)
    and every k, plot in ground.plots {
      if bird.at.x < k * plot_width <= target.x { would_clear(bird, k * plot_width, plot.height) }
    }
}

spec fn would_clear(bird: Crane, x: Int, height: Int) -> Bool {
  (x - bird.at.x) * 100 <= (bird.at.height - height) * bird.nature.believed_glide
}

// The target is just above the ground, right under a member of the flock that's seen to be
// climbing.
pub spec fn is_witnessed(bird: Crane, target: Target, flock: [Crane], ground: Land) -> Bool {
  any other in flock {
    is_seen_climbing(bird, other, ground)
      and target.goal == :climber(other.id)
      and target.at.x == other.at.x
      and ground.clearance(target.at) == arrival_height
  }
}

// Whether the crane expects to clear the ground all the way, and arrive with this much to spare.
fn expects_to_reach(bird: Crane, target: Point, spare: Size, ground: Land) -> Bool {
  claim if result { appears_reachable(bird, target, ground) }

  if target.x < bird.at.x { return false }
  loss = ((target.x - bird.at.x) * 100).ceil_div(bird.nature.believed_glide)
  height = bird.at.height - loss - spare
  prove every k, plot in ground.plots {
    (run, along) = (target.x - bird.at.x, k * plot_width - bird.at.x)
    if 0 < along <= run and plot.height * run <= bird.at.height * (run - along) + height * along {
      would_clear(bird, k * plot_width, plot.height)
    }
  } by {
    flatter_glide_clears(
      target.x - bird.at.x,
      loss + spare,
      k * plot_width - bird.at.x,
      bird.at.height - plot.height,
      bird.nature.believed_glide,
    )
  }

  height >= target.height and ground.is_clear(bird.at, Point { x: target.x, height })
}

// A line falls by `loss` over `run`. If it clears ground that's `along` it and `depth` below its
// start, so does a glide that's flatter.
proof fn flatter_glide_clears(run: Int, loss: Int, along: Int, depth: Int, glide: Int) {
  claim if 0 < along <= run
      and glide > 0
      and run * 100 <= loss * glide
      and loss * along <= depth * run {
    along * 100 <= depth * glide
  }
}

// The crane's own place in the lake whose middle is `roost`.
pub fn perch(bird: Crane, roost: Point, ground: Land) -> Target? {
  claim if result is some(target) {
    appears_reachable(bird, target.at, ground)
      and target.goal is :roost
      and ground.clearance(target.at) == 0
  }

  at = ground.surface(max(roost.x + bird.nature.perch, bird.at.x))
  if expects_to_reach(bird, at, 0, ground) { Target { at, goal: :roost } } else { none }
}

// The foot of the most promising climb in sight. A crane likes a fast climb, and one that's far on.
pub fn best_climb(bird: Crane, flock: [Crane], spare: Size, ground: Land) -> Target? {
  claim if result is some(target) {
    appears_reachable(bird, target.at, ground) and is_witnessed(bird, target, flock, ground)
  }

  var best: Target? = none, best_promise = 0
  for other in flock {
    ahead = other.at.x - bird.at.x
    promise = ahead + other.rise * 300
    if ahead < shortest_hop or promise <= best_promise { continue }

    at = ground.surface(other.at.x).raised(arrival_height)
    if sees_climbing(bird, other, ground) and expects_to_reach(bird, at, spare, ground) {
      (best, best_promise) = (Target { at, goal: :climber(other.id) }, promise)
    }
  }

  best
}

// The farthest slope, short of the roost, that the crane can go and try.
pub fn farthest_slope(bird: Crane, roost: Point, ground: Land) -> Target? {
  claim if result is some(target) {
    appears_reachable(bird, target.at, ground)
      and target.goal is :slope
      and ground.clearance(target.at) > 0
  }

  var x = min(bird.at.x + longest_search, roost.x)
  while x >= bird.at.x + shortest_hop {
    at = ground.surface(x).raised(arrival_height)
    if expects_to_reach(bird, at, 0, ground) { return Target { at, goal: :slope } }
    x -= 100 * meter
  }

  none
}
