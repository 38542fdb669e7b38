// What one cloud is, and what it covers. weather.stet says where the clouds are.
import ./air { Percent }
import ./land { Elevation, Land, Point, meter }

// To the rules a cloud is a box, which reaches this far each way from its middle.
pub const half_width = 350 * meter
pub const half_height = 140 * meter

// Anything thinner is only a wisp, which neither shades nor hides.
pub const least_density = 50

// How far a cloud rides above the ground, which is about halfway up a stair, and how far its base
// stays above a sharp summit.
const riding_height = 600 * meter
const least_clearance = 60 * meter

pub data Cloud { at: Point, density: Percent = 100 }

// A cloud follows the mean height of the land around it, so it doesn't bob over every crag.
pub fn Cloud.over(x: Int, density: Percent, ground: Land) -> Cloud {
  var total = 0
  for step in -6..=6 { total += ground.ground(x + step * 100 * meter) }
  height = max(total / 13 + riding_height, highest_under(x, ground) + half_height + least_clearance)
  Cloud { at: Point { x, height }, density }
}

fn highest_under(x: Int, ground: Land) -> Elevation {
  (left, right) = (x - half_width, x + half_width)
  var highest = max(ground.ground(left), ground.ground(right))
  for plot in ground.plot_at(left) + 1..=ground.plot_at(right) {
    highest = max(highest, ground.plots[plot].height)
  }

  highest
}

pub fn Cloud.is_wisp(self) -> Bool { @density < least_density }

// A shadow lies straight below its cloud.
pub fn is_shaded(x: Int, clouds: [Cloud]) -> Bool {
  claim result == any cloud in clouds {
    cloud.density >= 50 and -350 * meter <= x - cloud.at.x < 350 * meter
  }

  clouds.any(
    cloud => not cloud.is_wisp() and cloud.at.x - half_width <= x < cloud.at.x + half_width
  )
}

pub fn is_in_cloud(at: Point, clouds: [Cloud]) -> Bool { is_cloud_between(at, at, clouds) }

// Whether the straight line between two points touches a cloud, if only at one end.
pub fn is_cloud_between(a: Point, b: Point, clouds: [Cloud]) -> Bool {
  clouds.any(cloud => not cloud.is_wisp() and cloud.meets_line(a, b))
}

// A line misses a box if it stops short of one side, or passes all four corners on the same hand.
fn Cloud.meets_line(self, a: Point, b: Point) -> Bool {
  (run, rise) = (b.x - a.x, b.height - a.height)
  min(a.x, b.x) - half_width <= @at.x <= max(a.x, b.x) + half_width
    and min(a.height, b.height) - half_height <= @at.height <= max(a.height, b.height) + half_height
    and (run * (@at.height - a.height) - rise * (@at.x - a.x)).abs()
      <= run.abs() * half_height + rise.abs() * half_width
}
