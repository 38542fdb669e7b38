// What one cloud is, and what it covers. weather.stet says where the clouds are.
import ./air { Percent }
import ./land { Point, meter }

// To the rules a cloud is a box, which reaches this far each way from its middle.
pub const half_width = 350 * meter
pub const half_height = 140 * meter

// Anything thinner is only a wisp, which neither shades nor hides.
pub const least_density = 50

pub data Cloud { at: Point, density: Percent = 100 }

pub fn Cloud.is_wisp(self) -> Bool { @density < least_density }

// A shadow lies straight below its cloud.
pub fn is_shaded(x: Int, clouds: [Cloud]) -> Bool {
  claim result == any cloud in clouds {
    cloud.density >= 50 and -350 * meter <= x - cloud.at.x < 350 * meter
  }

  clouds.any(cloud => not cloud.is_wisp() and cloud.at.x - half_width <= x < cloud.at.x + half_width)
}
