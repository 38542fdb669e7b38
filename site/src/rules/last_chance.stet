// The promise to a crane that's stranded as evening comes, and the argument that proves it. This is
// only here to be proved.
//
// The argument has four links, each of which is claimed by the function that it's about, and
// `is_lifted` joins them. It takes the worst case, which is cold snow, off the middle of the patch,
// on a steep slope. Its figures are worked out by hand from those in air.stet and land.stet. So if
// you change one there and a link fails, work out that link's figures again, and then those of the
// links that use them. If it still fails, the change may have broken the promise.
import ./air { Air, Patch, least_warmth }
import ./cloud { Cloud, is_shaded }
import ./flock { flock_size }
import ./land { Land, Point, meter, plot_width }
import ./migration { Migration, sunset, ticks_per_second }

// ## 1. Full sun warms even snow

// The sun is held within 30 m of the crane, and the crane's plot begins within 20 m of it.
const sunlit_radius = 50 * meter

// That far out, a patch has 98% of its light. Snow `absorbs` 48% of that, which leaves 47%. So it
// warms up to 47% of `full_warmth`, by 47% of `fastest_warming` in a tick, which is 1,692.
const rescue_warmth = 47_000
const least_warming = 1690

spec fn is_dry_and_near(plot: Size, x: Int, ground: Land) -> Bool {
  require plot < ground.plots.size

  (plot * plot_width - x).abs() <= sunlit_radius and ground.plots[plot].cover is not :water
}

// `Air.warm` claims this.
pub spec fn warms_enough(was: Air, now: Air, ground: Land, patch: Patch, clouds: [Cloud]) -> Bool {
  require was.covers(ground) and now.covers(ground)

  every k, after in now.columns {
    is_in_full_sun = patch.strength == 100 and not is_shaded(k * plot_width, clouds)
    if is_in_full_sun and is_dry_and_near(k, patch.x, ground) {
      after.warmth >= min(was.columns[k].warmth + least_warming, rescue_warmth)
    }
  }
}

// ## 2. Warm ground grows a column

// This is `column_growth`.
const least_growth = 13 * meter

// A column weakens over its top 300 m, its `fading_depth`, and a crane that has footing may stand
// 140 m above the start of its plot. So one this tall is at full strength where the crane is. Any
// column can grow to over 600 m.
const rescue_reach = 450 * meter

// `Air.tick` claims this.
pub spec fn grows_enough(was: Air, now: Air) -> Bool {
  require was.columns.size == now.columns.size

  every k, after in now.columns {
    if after.warmth > least_warmth {
      after.reach >= min(was.columns[k].reach + least_growth, rescue_reach)
    }
  }
}

// ## 3. A tick in the sun does both, though the ground cools too

// `Air.tick` cools open ground by at most 137 until it's at `rescue_warmth`. This is
// `least_warming` less that, and rounded down.
const least_gain = 1500

// Ground that's this warm is still above `least_warmth`, which is 12,000, after a tick's cooling.
const growing_warmth = 13_000
const ticks_before_growth = growing_warmth.ceil_div(least_gain)

// `Migration.tick` claims this of full sun that's held at x, under a clear sky.
pub spec fn gains_enough(was: Air, now: Air, ground: Land, x: Int) -> Bool {
  opaque

  require was.covers(ground) and now.covers(ground)

  every k, before in was.columns {
    after = now.columns[k]
    if is_dry_and_near(k, x, ground) {
      after.warmth >= min(before.warmth + least_gain, rescue_warmth)
        and (before.warmth < growing_warmth
          or after.reach >= min(before.reach + least_growth, rescue_reach))
    }
  }
}

// ## 4. Such a column lifts a crane off the ground

// `Air.lift` claims this. At `rescue_warmth` a column rises 3.65 m a tick, which is over the
// `sheltering_lift`. So it turns the wind aside, and keeps two thirds of that whatever else is
// warm. That's enough for the 2.4 m in which a stranded crane takes off.
pub spec fn lifts_enough(above: Air, ground: Land, at: Point, lift: Int) -> Bool {
  require above.covers(ground)

  if ground.clearance(at) == 0 and ground.has_footing(at.x) {
    column = above.columns[ground.plot_at(at.x)]
    column.warmth < rescue_warmth or column.reach < rescue_reach or lift >= 240
  }
}

// ## The promise

// From 20 seconds before sunset until 11, three seconds of sun within 30 m of a stranded crane get
// it off the ground. The journey is any at all, so any other ground may be warm.
//
// The sky clears 20 seconds before sunset, and the sun is full until 8, so link 3 holds throughout.
// Three seconds are 45 ticks, which is just enough to come to link 4. The ground takes 32 to warm,
// and meanwhile its column waits for 9 and then grows for 35.
pub fn is_lifted(journey: Migration, id: Size, aim: Int) -> Bool {
  proved require id < flock_size and journey.birds.cranes[id].activity is :stranded
  proved require sunset - 20 * ticks_per_second <= journey.clock <= sunset - 11 * ticks_per_second
  proved require (aim - journey.birds.cranes[id].at.x).abs() <= 30 * meter
  proved require journey.ground.has_footing(journey.birds.cranes[id].at.x)
  claim result
  claim never panics

  var held = copy journey
  at = journey.birds.cranes[id].at
  spec plot = journey.ground.plot_at(at.x)
  for tick in 0..3 * ticks_per_second {
    invariant identical(held.ground, journey.ground) and held.clock == journey.clock + tick
    invariant held.birds.cranes[id].activity is :stranded and held.birds.cranes[id].at == at
    invariant held.above.columns[plot].warmth >= min(tick * least_gain, rescue_warmth)
    invariant held.above.columns[plot].reach
      >= min((tick - ticks_before_growth) * least_growth, rescue_reach)

    held.tick(aim)
    if held.birds.cranes[id].at.height > at.height { return true }
  }

  false
}
