// What one cloud is, and what it covers. weather.stet says where the clouds are.
import ./air { Percent }
import ./land { Elevation, Land, Point, meter }

// To the rules a cloud is a box, which reaches this far each way from its middle.
pub const half_width = 350 * meter
pub const half_height = 140 * meter

// Anything thinner is only a wisp, which neither shades nor hides.
pub const least_density = 50

// How far a cloud rides above the ground, which is about halfway up a stair, and how far its base
// stays above a sharp summit.
const riding_height = 600 * meter
const least_clearance = 60 * meter

pub data Cloud { at: Point, density: Percent = 100 }

// A cloud follows the mean height of the land around it, so it doesn't bob over every crag.
pub fn Cloud.over(x: Int, density: Percent, ground: Land) -> Cloud {
  var total = 0
  for step in -6..=6 { total += ground.ground(x + step * 100 * meter) }
  height = max(total / 13 + riding_height, highest_under(x, ground) + half_height + least_clearance)
  Cloud { at: Point { x, height }, density }
}

fn highest_under(x: Int, ground: Land) -> Elevation {
  (left, right) = (x - half_width, x + half_width)
  var highest = max(ground.ground(left), ground.ground(right))
  for plot in ground.plot_at(left) + 1..=ground.plot_at(right) {
    highest = max(highest, ground.plots[plot].height)
  }

  highest
}

pub fn Cloud.is_wisp(self) -> Bool { @density < least_density }

// A shadow lies straight below its cloud.
pub fn is_shaded(x: Int, clouds: [Cloud]) -> Bool {
  claim result == any cloud in clouds {
    cloud.density >= 50 and -350 * meter <= x - cloud.at.x < 350 * meter
  }

  clouds.any(
    cloud => not cloud.is_wisp() and cloud.at.x - half_width <= x < cloud.at.x + half_width
  )
}

pub fn is_in_cloud(at: Point, clouds: [Cloud]) -> Bool { is_cloud_between(at, at, clouds) }

// Whether the straight line between two points touches a cloud, if only at one end.
pub fn is_cloud_between(a: Point, b: Point, clouds: [Cloud]) -> Bool {
  clouds.any(cloud => not cloud.is_wisp() and cloud.meets_line(a, b))
}

// A line misses a box if it stops short of one side, or passes all four corners on the same hand.
fn Cloud.meets_line(self, a: Point, b: Point) -> Bool {
  (run, rise) = (b.x - a.x, b.height - a.height)
  min(a.x, b.x) - half_width <= @at.x <= max(a.x, b.x) + half_width
    and min(a.height, b.height) - half_height <= @at.height <= max(a.height, b.height) + half_height
    and (run * (@at.height - a.height) - rise * (@at.x - a.x)).abs()
      <= run.abs() * half_height + rise.abs() * half_width
}

// ## What's proved of a line of sight

// The point that's `part` of `whole` along a line is in the cloud, which isn't a wisp.
spec fn Cloud.holds(self, a: Point, b: Point, part: Int, whole: Int) -> Bool {
  @density >= 50
    and is_inside(a.x - @at.x, a.height - @at.height, b.x - a.x, b.height - a.height, part, whole)
}

// If any point at all of a line is in a cloud, then that line is blocked.
pub proof fn no_line_slips_through(a: Point, b: Point, clouds: [Cloud], part: Int, whole: Int) {
  claim every cloud in clouds {
    if cloud.holds(a, b, part, whole) { is_cloud_between(a, b, clouds) }
  }

  prove every cloud in clouds {
    if cloud.holds(a, b, part, whole) { cloud.meets_line(a, b) }
  } by {
    is_met_if_inside(
      a.x - cloud.at.x,
      a.height - cloud.at.height,
      b.x - a.x,
      b.height - a.height,
      part,
      whole,
    )
  }
}

// And a line is only blocked if it starts in a cloud, or enters one by a side, its top or its base.
pub proof fn no_open_line_is_blocked(a: Point, b: Point, clouds: [Cloud]) {
  claim if is_cloud_between(a, b, clouds) {
    any cloud in clouds { cloud.is_entered(a, b) }
  }

  prove every cloud in clouds {
    if not cloud.is_wisp() and cloud.meets_line(a, b) { cloud.is_entered(a, b) }
  } by {
    is_inside_if_met(a.x - cloud.at.x, a.height - cloud.at.height, b.x - a.x, b.height - a.height)
  }
}

spec fn Cloud.is_entered(self, a: Point, b: Point) -> Bool {
  @holds(a, b, 0, 1)
    or @holds(a, b, (a.x - @at.x).abs() - half_width, (b.x - a.x).abs())
    or @holds(a, b, (a.height - @at.height).abs() - half_height, (b.height - a.height).abs())
}

// From here on, the line starts at (x, height), and the cloud's middle is at (0, 0).
spec fn is_inside(x: Int, height: Int, run: Int, rise: Int, part: Int, whole: Int) -> Bool {
  0 <= part <= whole
    and whole > 0
    and (x * whole + run * part).abs() <= 350 * meter * whole
    and (height * whole + rise * part).abs() <= 140 * meter * whole
}

spec fn is_met(x: Int, height: Int, run: Int, rise: Int) -> Bool {
  min(x, x + run) - half_width <= 0 <= max(x, x + run) + half_width
    and min(height, height + rise) - half_height <= 0 <= max(height, height + rise) + half_height
    and (rise * x - run * height).abs() <= run.abs() * half_height + rise.abs() * half_width
}

proof fn is_met_if_inside(x: Int, height: Int, run: Int, rise: Int, part: Int, whole: Int) {
  claim if is_inside(x, height, run, rise, part, whole) { is_met(x, height, run, rise) }

  if not is_inside(x, height, run, rise, part, whole) { return }
  spec (across, up) = (x * whole + run * part, height * whole + rise * part)
  prove (rise * across).abs() <= rise.abs() * half_width * whole
  prove (run * up).abs() <= run.abs() * half_height * whole
}

proof fn is_inside_if_met(x: Int, height: Int, run: Int, rise: Int) {
  claim if is_met(x, height, run, rise) {
    is_inside(x, height, run, rise, 0, 1)
      or is_inside(x, height, run, rise, x.abs() - half_width, run.abs())
      or is_inside(x, height, run, rise, height.abs() - half_height, rise.abs())
  }
}
