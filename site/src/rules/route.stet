// The route of the migration: five ridges, with a lake before and after each. Their heights are
// fixed, and a seed gives them their shapes.
import random
import shading { mix, noise, smoothstep, vec2 }
import ./course { Course }
import ./land { Cover, Land, Plot, Point, meter, plot_width }

// A stage is one day's flight, `from` the height of one lake `to` that of the next. The route plans
// a crest between them, `crest_at` from the start, and the seed's crags may stand a little higher
// near it. All of these are in meters.
pub table Stage | ridge: Str          | lake: Str        | from: Int | crest_height: Int | to: Int | crest_at: Int {
  first         | "Larch Ridge"       | "Mirror Tarn"    | 1600      | 2650              | 2100    | 3450
  second        | "The Three Sisters" | "Salt Lake"      | 2100      | 3350              | 2750    | 3350
  third         | "Wind Horse Pass"   | "Turquoise Lake" | 2750      | 4200              | 3450    | 3400
  fourth        | "The White Wall"    | "Glacier Pool"   | 3450      | 5000              | 4200    | 3350
  fifth         | "The Last Gate"     | "Winter Marsh"   | 4200      | 5200              | 3800    | 2600
}

// These are in meters too. The margin is the land beyond the first and last lakes.
pub const stage_length = 4800
pub const lake_radius = 360
const margin = 2400
pub const length = 2 * margin + Stage.all.size * stage_length

// The middle of the lake that the stage sets out from.
pub fn Stage.start(self) -> Point {
  Point { x: (margin + Int(self) * stage_length) * meter, height: @from * meter }
}

// The middle of the lake that it ends at.
pub fn Stage.roost(self) -> Point {
  Point { x: @start().x + stage_length * meter, height: @to * meter }
}

// Where the day's crest is on this land: as planned, unless a crag just past that stands higher.
pub fn Stage.crest_x(self, ground: Land) -> Int {
  claim @start().x + @crest_at * meter <= result < @roost().x - 1000 * meter
  claim never panics

  var top = @start().x + @crest_at * meter
  for plot in top / plot_width + 1..=(top + 100 * meter) / plot_width {
    if ground.ground(plot * plot_width) > ground.ground(top) { top = plot * plot_width }
  }

  top
}

pub fn Stage.course(self, ground: Land) -> Course {
  Course { ground, roost: @roost(), crest_x: @crest_x(ground) }
}

pub fn Stage.next(self) -> Stage? { Stage.all.get(Int(self) + 1) }

// The snow and the trees both reach higher as the route goes south. These take and give meters.
pub fn snow_line(x: F32) -> F32 { 2480 + x * 0.09 }
pub fn tree_line(x: F32) -> F32 { snow_line(x) - 620 }

// The land is as long as the route, and its water is just the route's lakes.
pub spec fn has_its_lakes(ground: Land) -> Bool {
  opaque

  ground.length() == length * meter and are_wet_in_lakes(ground.plots)
}

// Within a kilometer of a stage's end, there's water from one shore to the other and nowhere else.
pub proof fn lake_is_unbroken(ground: Land, stage: Stage, x: Int) {
  require has_its_lakes(ground)

  spec offset = x - stage.roost().x
  claim if offset.abs() < 1000 * meter {
    (ground.cover(x) is :water) == (-lake_radius * meter <= offset < lake_radius * meter)
  }
}

spec fn are_wet_in_lakes(plots: [Plot]) -> Bool {
  every k, plot in plots {
    along = k * plot_width - margin * meter
    (plot.cover is :water) == any lake in 0..=Stage.all.size {
      -lake_radius * meter <= along - lake * stage_length * meter < lake_radius * meter
    }
  }
}

fn is_in_a_lake(x: Int) -> Bool {
  (x - Stage.first.start().x + lake_radius * meter).floor_mod(stage_length * meter)
    < 2 * lake_radius * meter
}

pub fn survey(seed: Int) -> Land {
  claim never panics
  claim has_its_lakes(result)

  corners = outline(seed)
  var plots = List<Plot>()
  for k in 1..corners.size {
    invariant are_wet_in_lakes(plots) and plots.size * plot_width <= length * meter

    (left, right) = (corners[k - 1], corners[k])
    while plots.size * plot_width < right.x * meter {
      x = plots.size * plot_width
      plots.push(
        if is_in_a_lake(x) {
          Plot { height: left.height * meter, cover: :water }
        } else {
          slope_between(left, right, F32(x / meter), seed)
        }
      )
    }
  }

  Land { plots }
}

// A summit, the bottom of a saddle or the shore of a lake, in meters.
data Corner { x: Int, height: Int }
  where 0 <= x <= length and 0 <= height <= land.highest_ground / meter

// Each stage climbs to its crest over two lower summits.
fn outline(seed: Int) -> List<Corner> {
  claim result.size > 1 and result[result.size - 1].x == length

  var rng = random.new(seed)
  var corners: List<Corner> = [Corner { x: 0, height: 1750 }, Corner { x: 1100, height: 2150 }]
  corners.extend(shores(Stage.first.start()))
  for stage in Stage.all {
    start = stage.start().x / meter
    for (along, up) in [(33, 38), (45, 22), (64, 68), (76, 52)] {
      corners.push(Corner {
        x: start + stage.crest_at * (along + rng.between(-3, 3)) / 100,
        height: stage.from + (stage.crest_height - stage.from) * (up + rng.between(-6, 6)) / 100,
      })
    }

    corners.push(Corner { x: start + stage.crest_at, height: stage.crest_height })
    corners.extend(shores(stage.roost()))
  }

  corners + [Corner { x: length - 1200, height: 4050 }, Corner { x: length, height: 3850 }]
}

fn shores(lake: Point) -> List<Corner> {
  [-lake_radius, lake_radius].map(side => Corner {
    x: lake.x / meter + side,
    height: lake.height / meter,
  })
}

fn slope_between(left: Corner, right: Corner, x: F32, seed: Int) -> Plot {
  // A slope steepens as it rises, which makes sharp summits and round valleys.
  (low, high) = if left.height < right.height { (left, right) } else { (right, left) }
  up = (x - F32(low.x)) / F32(high.x - low.x)
  smooth = mix(F32(low.height), F32(high.height), up * (0.45 + 0.55 * up))
  height = smooth + crags(x, F32(seed % 1000)) * smoothstep(0.1, 0.7, up)
  Plot {
    height: (height * meter).to_int_clamped(0, land.highest_ground),
    cover: cover_at(x, height),
  }
}

fn crags(x: F32, seed: F32) -> F32 {
  (noise(vec2(x / 170, seed)) - 0.5) * 80 + (noise(vec2(x / 45, seed + 9)) - 0.5) * 28
}

fn cover_at(x: F32, height: F32) -> Cover {
  if height > snow_line(x) { :snow } else if height > tree_line(x) { :rock } else { :forest }
}
