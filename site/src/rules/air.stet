// Sunlight warms the ground, and warm ground sends up a column of air. A column takes some seconds
// to grow, leans with the wind, and dies as its ground cools. last_chance.stet says how the
// rescue of a stranded crane depends on the figures here.
import ./cloud { Cloud, is_shaded }
import ./land { Land, Point, meter, plot_width }
import ./last_chance

pub const full_warmth = 100_000
pub const patch_radius = 280 * meter

// Ground that's cooler than this lifts nothing, so sunlight that's spread too thin is wasted.
pub const least_warmth = 12_000

// These are for each tick, and the speeds are in centimeters.
const fastest_warming = 3600
const fastest_lift = 920
const column_growth = 1300

// Shaded ground cools this many times as fast.
const shade_cooling = 3

const tallest_column = 1100 * meter
const fading_depth = 300 * meter

// A column that rises this fast turns the sinking wind aside altogether. Full sun on snow is just
// enough, so a crane that's stranded behind a ridge can still be lifted.
const sheltering_lift = 360

// The wind carries the air a meter onward each time it rises this many.
const rise_per_drift = 7

pub type Warmth = Int where 0 <= it <= full_warmth
pub type Percent = Int where 0 <= it <= 100
pub type Reach = Int where 0 <= it <= tallest_column

// No air carries anything higher than this above the sea.
pub const highest_air = land.highest_ground + tallest_column + fastest_lift

// Even behind a cliff as tall as the land allows, air sinks slower than this limit.
pub type Lift = Int where -200 * meter <= it <= fastest_lift

// A patch of sunlight on the ground.
pub data Patch { x: Int, strength: Percent }

// The air that rises from one plot, and how far above that plot it reaches.
pub data Column { warmth: Warmth = 0, reach: Reach = 0 }

pub type Air { pub readonly columns: List<Column> }

pub fn Air.new(over: Land) -> Air { Air { columns: List.filled(over.plots.size, Column {}) } }

pub spec fn Air.covers(self, ground: Land) -> Bool { @columns.size == ground.plots.size }

pub fn Air.warm(edit self, ground: Land, patch: Patch, clouds: [Cloud]) {
  proved require @covers(ground)
  claim @covers(ground)
  claim never panics

  // Only dry land that's in the patch, and out of the shade, is changed.
  claim every k, column in @columns {
    is_lit = patch.strength > 0
      and (k * plot_width - patch.x).abs() <= patch_radius + plot_width
      and not is_shaded(k * plot_width, clouds)
    column == (old @columns)[k] or (is_lit and ground.plots[k].cover is not :water)
  }

  // Sunlight never cools the ground, and a column takes time to grow.
  claim every k, column in @columns {
    was = (old @columns)[k]
    column.reach == was.reach and column.warmth >= was.warmth
  }

  claim last_chance.warms_enough(old self, self, ground, patch, clouds)

  if patch.x < -patch_radius or patch.x > ground.length() + patch_radius { return }
  for plot in ground.plot_at(patch.x - patch_radius)..=ground.plot_at(patch.x + patch_radius) {
    if is_shaded(plot * plot_width, clouds) { continue }
    off_center = (plot * plot_width - patch.x) * 100 / patch_radius
    light = max(100 - off_center * off_center / 100, 0) * patch.strength / 100
    absorbed = light * ground.plots[plot].cover.absorbs / 100

    // Weak light has a lower limit as well as a slower rate, so snow never gets very warm.
    edit column = @columns[plot]
    room = max(full_warmth * absorbed / 100 - column.warmth, 0)
    column.warmth = min(column.warmth + min(fastest_warming * absorbed / 100, room), full_warmth)
  }
}

pub fn Air.tick(edit self, clouds: [Cloud]) {
  // Under any number of clouds, the ground loses just three times what it would in the open.
  claim every k, column in @columns {
    warmth = (old @columns)[k].warmth
    loss = warmth / 700 + 70
    column.warmth
      == max(warmth - (if is_shaded(k * plot_width, clouds) { 3 * loss } else { loss }), 0)
  }

  claim last_chance.grows_enough(old self, self)

  for plot, edit column in @columns {
    haste = if is_shaded(plot * plot_width, clouds) { shade_cooling } else { 1 }
    column.warmth = max(column.warmth - (column.warmth / 700 + 70) * haste, 0)
    column.reach = min(column.reach + column_growth, full_reach(column.warmth))
  }
}

fn full_reach(warmth: Warmth) -> Int {
  if warmth <= least_warmth { return 0 }
  tallest_column * (full_warmth + warmth) / (2 * full_warmth)
}

// How far the air at a point rises in a tick. It's negative where the air sinks, which it does on
// either side of a column, and behind a ridge.
pub fn Air.lift(self, ground: Land, at: Point) -> Lift {
  proved require @covers(ground) and 0 <= at.x <= land.longest_land
  claim is_possible_lift(result, at)
  claim never panics
  claim terminates

  // Air only rises below the top of some warm plot's column.
  claim result <= 0 or any k, column in @columns {
    column.warmth > least_warmth and at.height < ground.plots[k].height + column.reach
  }

  claim last_chance.lifts_enough(self, ground, at, result)

  before = @updraft(ground, Point { ..at, x: at.x - patch_radius })
  beyond = @updraft(ground, Point { ..at, x: at.x + patch_radius })
  rising = @updraft(ground, at)
  exposure = max(sheltering_lift - rising, 0)

  // A column that turns the wind aside keeps two thirds of its lift, however warm its neighbors.
  sink_beside = min((before + beyond) / 7, rising / 3 + exposure)
  rising - sink_beside - lee_sink(ground, at) * exposure / sheltering_lift
}

pub spec fn is_possible_lift(lift: Int, at: Point) -> Bool {
  lift <= 0 or at.height + lift <= highest_air
}

// The wind follows the ground down. It's felt less the higher one is.
fn lee_sink(ground: Land, at: Point) -> Int {
  drop = max(ground.ground(at.x - 300 * meter) - ground.ground(at.x), 0)
  drop * 4 * meter / (300 * meter + max(ground.clearance(at), 0))
}

fn Air.updraft(self, ground: Land, at: Point) -> Int {
  plot = source_of(ground, at)
  column = @columns[plot]
  speed = fastest_lift * max(column.warmth - least_warmth, 0) / (full_warmth - least_warmth)
  below_top = ground.plots[plot].height + column.reach - at.height
  speed * below_top.clamp(0, fading_depth) / fading_depth
}

// The plot whose column passes through a point, which is upwind of it.
fn source_of(ground: Land, at: Point) -> Size {
  claim if ground.clearance(at) == 0 and ground.has_footing(at.x) { result == ground.plot_at(at.x) }

  var plot = ground.plot_at(at.x)
  while plot > 0 {
    drift = (at.height - ground.plots[plot].height) / rise_per_drift
    if plot * plot_width + drift <= at.x { break }
    plot -= 1
  }

  plot
}
