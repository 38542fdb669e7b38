// What one cloud is, and what it covers. weather.stet says where the clouds are.
import ./air { Percent }
import ./land { Point, meter }

// To the rules a cloud is a box, which reaches this far each way from its middle.
pub const half_width = 350 * meter
pub const half_height = 140 * meter

// Anything thinner is only a wisp, which neither shades nor hides.
pub const least_density = 50

pub data Cloud { at: Point, density: Percent = 100 }

pub fn Cloud.is_wisp(self) -> Bool { @density < least_density }

// A shadow lies straight below its cloud.
pub fn is_shaded(x: Int, clouds: [Cloud]) -> Bool {
  claim result == any cloud in clouds {
    cloud.density >= 50 and -350 * meter <= x - cloud.at.x < 350 * meter
  }

  clouds.any(
    cloud => not cloud.is_wisp() and cloud.at.x - half_width <= x < cloud.at.x + half_width
  )
}

pub fn is_in_cloud(at: Point, clouds: [Cloud]) -> Bool { is_cloud_between(at, at, clouds) }

// Whether the straight line between two points touches a cloud, if only at one end.
pub fn is_cloud_between(a: Point, b: Point, clouds: [Cloud]) -> Bool {
  clouds.any(cloud => not cloud.is_wisp() and cloud.meets_line(a, b))
}

// A line misses a box if it stops short of one side, or passes all four corners on the same hand.
fn Cloud.meets_line(self, a: Point, b: Point) -> Bool {
  (run, rise) = (b.x - a.x, b.height - a.height)
  min(a.x, b.x) - half_width <= @at.x <= max(a.x, b.x) + half_width
    and min(a.height, b.height) - half_height <= @at.height <= max(a.height, b.height) + half_height
    and (run * (@at.height - a.height) - rise * (@at.x - a.x)).abs()
      <= run.abs() * half_height + rise.abs() * half_width
}
