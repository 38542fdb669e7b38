// The player's sun raises a cloud wherever it stays too long.
import ./air { Percent }
import ./cloud { Cloud, is_shaded, least_density }
import ./land { Land, meter, plot_width }

// The sun lingers on all the ground that's this near to the middle of its patch.
const same_ground = 140 * meter

// These are three, six and twenty seconds.
const ticks_to_gather = 45
const ticks_to_raise = 90
const lasting_ticks = 300

// A raised cloud drifts this many centimeters in a tick. At the end it thins by this much in each,
// and so is soon gone once it no longer shades.
const breeze = 27
const thinning = 4
const last_age = lasting_ticks - 1 + least_density / thinning

type Count = Int where 0 <= it <= ticks_to_raise
type Age = Int where 0 <= it <= last_age
type Spot = Int where 0 <= it <= land.longest_land

// A cloud that formed over x, `age` ticks ago.
data Raised { x: Spot, age: Age = 0 }

// `counts` has the ticks that the sun has lingered on each plot.
pub type Lingering { counts: List<Count>, raised: List<Raised> = [] }
  claim @counts.size <= land.longest_land / plot_width

pub fn Lingering.new(over: Land) -> Lingering {
  Lingering { counts: List.filled(over.plots.size, 0) }
}

// `aim` is where the player is holding the sun, if anywhere. Time spent on a rescue doesn't count.
pub fn Lingering.tick(edit self, aim: Int?, is_rescue: Bool, ground: Land, clouds: [Cloud]) {
  @raised.retain(one => one.age < last_age)
  for edit one in @raised { one.age += 1 }

  for plot, edit count in @counts {
    if aim is some(x) and lingers_on(plot, x, ground, clouds) {
      if not is_rescue { count = min(count + 1, ticks_to_raise) }
    } else {
      count = max(count - 1, 0)
    }
  }

  if @counts.has(ticks_to_raise) and @wisp_at() is some(x) {
    @raised.push(Raised { x })
    for edit count in @counts {
      if count > ticks_to_gather { count = 0 }
    }
  }
}

fn lingers_on(plot: Size, aim: Int, ground: Land, clouds: [Cloud]) -> Bool {
  x = plot * plot_width
  x - same_ground <= aim <= x + same_ground
    and ground.cover(x) is not :water
    and not is_shaded(x, clouds)
}

// Whether sun that's held here is feeding the wisp.
pub fn Lingering.is_gathering(self, aim: Int, ground: Land, clouds: [Cloud]) -> Bool {
  for plot, count in @counts {
    if count > ticks_to_gather and lingers_on(plot, aim, ground, clouds) { return true }
  }

  false
}

// One spot's count runs down while another's runs up, so there's never more than one wisp.
fn Lingering.wisp_at(self) -> Int? {
  first = try @counts.find_where(count => count > ticks_to_gather)
  last = try @counts.find_last_where(count => count > ticks_to_gather)
  (first + last) * plot_width / 2
}

// The clouds that the sun has raised, and the wisp of the next.
pub fn Lingering.clouds(self, ground: Land) -> List<Cloud> {
  var clouds = @raised.map(one => Cloud.over(one.x + one.age * breeze, density_at(one.age), ground))
  if @wisp_at() is some(x) {
    gathered = (@counts.max() else 0) - ticks_to_gather
    clouds.push(Cloud.over(x, gathered, ground))
  }

  clouds
}

fn density_at(age: Age) -> Percent {
  min(least_density + min(age * 3, (lasting_ticks - 1 - age) * thinning), 100)
}
