// The ground that the cranes fly over, seen from the side. The rules keep every length in whole
// centimeters. x grows in the direction of the migration, and heights are above the sea.

pub const meter = 100
pub const plot_width = 20 * meter

// Ten thousand kilometers is more than any route needs, and two such lengths can be multiplied.
pub type Length = Int where -1_000_000_000 <= it <= 1_000_000_000

// No land is higher or longer than this, which leaves room for anything that a crane works out.
pub const highest_ground = 9000 * meter
pub const longest_land = 1_000_000 * meter
pub type Elevation = Int where 0 <= it <= highest_ground

pub data Point { x: Length, height: Length }

// A point that some land could reach to, such as the middle of a lake.
pub type Site = Point where 0 <= it.x <= longest_land

// `absorbs` is the percentage of sunlight that the ground turns into warmth.
pub table Cover | absorbs: Int {
  water         | 0
  forest        | 88
  rock          | 100
  snow          | 48
}

// A strip of ground. Its height is that of its left edge, from which it slopes evenly to the next.
pub data Plot { height: Elevation, cover: Cover }

pub data Land { plots: List<Plot> } where 0 < plots.size <= longest_land / plot_width

pub fn Land.length(self) -> Int { @plots.size * plot_width }

// The number of the plot at x. Beyond either end of the land, it's the last one on that side.
pub fn Land.plot_at(self, x: Int) -> Size { (x / plot_width).clamp(0, @plots.size - 1) }

pub fn Land.cover(self, x: Int) -> Cover { @plots[@plot_at(x)].cover }

pub fn Land.ground(self, x: Length) -> Elevation {
  claim never panics

  left = @plots[@plot_at(x)].height
  right = @plots[@plot_at(x + plot_width)].height
  left + (right - left) * x.floor_mod(plot_width) / plot_width
}

pub fn Land.surface(self, x: Int) -> Point { Point { x, height: @ground(x) } }

pub fn Land.clearance(self, at: Point) -> Int { at.height - @ground(at.x) }

// x is on the land, and not on a cliff that rises more than seven meters in one.
pub fn Land.has_footing(self, x: Length) -> Bool {
  0 <= x < @length()
    and @plots[@plot_at(x + plot_width)].height - @plots[@plot_at(x)].height <= 7 * plot_width
}

// The ground is straight between the edges of its plots, so only an edge can stand in a line's way.
pub spec fn Land.is_open_between(self, a: Point, b: Point) -> Bool {
  every k, plot in @plots {
    x = k * plot_width
    if min(a.x, b.x) < x <= max(a.x, b.x) {
      (from_a, from_b) = ((x - a.x).abs(), (x - b.x).abs())
      plot.height * (from_a + from_b) <= a.height * from_b + b.height * from_a
    }
  }
}

// Whether a straight line between two points stays out of the ground between them.
pub fn Land.is_clear(self, a: Point, b: Point) -> Bool {
  claim if a.x >= 0 and b.x >= 0 { result == @is_open_between(a, b) }
  claim never panics

  (left, right) = if a.x <= b.x { (a, b) } else { (b, a) }
  (run, rise) = (right.x - left.x, right.height - left.height)
  for plot in @plot_at(left.x) + 1..=@plot_at(right.x) {
    if (@plots[plot].height - left.height) * run > (plot * plot_width - left.x) * rise {
      return false
    }
  }

  true
}

pub fn Point.raised(self, by: Int) -> Point { Point { x: @x, height: @height + by } }
