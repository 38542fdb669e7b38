// One autumn's journey. The flock flies a stage each day, and roosts at a lake each night.
import ./air { Air, Patch }
import ./flock { Flock }
import ./land { Land }
import ./route { Stage }
import ./weather
import ./crane

pub const ticks_per_second = 15

// These are times of day, in ticks since dawn.
pub const sunset = 1800
pub const midnight = 2100
pub const day_ticks = 2300
const twilight_ticks = 120

pub type Migration {
  pub readonly seed: Int,
  pub readonly ground: Land,
  pub readonly above: Air,
  pub readonly birds: Flock,
  pub readonly stage: Stage = :first,
  pub readonly clock: Size = 0,
  // The grams of fat that the whole flock has spent so far.
  pub readonly burned: Int = 0,
}
  claim @above.covers(@ground)
  claim @clock < day_ticks
  claim 0 <= @burned <= (Int(@stage) + 1) * flock.flock_size * crane.full_fat - @birds.total_fat()

pub fn Migration.new(seed: Int) -> Migration {
  claim never panics
  claim terminates

  ground = route.survey(seed)
  Migration { seed, above: Air(ground), birds: Flock(Stage.first.start(), ground, seed), ground }
}

// `aim` is where the player is holding the patch of sunlight, if anywhere.
pub fn Migration.tick(edit self, aim: Int?) {
  claim never panics
  claim terminates

  @above.tick()
  for patch in @gaps() { @above.warm(@ground, patch) }
  if aim is some(x) { @above.warm(@ground, Patch { x, strength: @sunshine() }) }

  fat_before = @birds.total_fat()
  @birds.tick(@above, @ground, @stage.roost())
  @burned += fat_before - @birds.total_fat()

  @clock += @clock_speed()
  if @clock >= day_ticks and @stage.next() is some(next) {
    (@stage, @clock) = (next, 0)
    @birds.wake()
  }
}

// The evening passes quickly once there's nobody left to help, and the night waits for the last
// crane to come down.
fn Migration.clock_speed(self) -> Size {
  count = @census()
  if @clock >= midnight {
    return if count.flying > 0 or @is_over() { 0 } else { 2 }
  }

  needs_help = count.waiting + count.flying > 0 or (count.stranded > 0 and @clock < sunset)
  if needs_help { 1 } else { 4 }
}

pub fn Migration.is_day_done(self) -> Bool { @clock >= midnight and @census().flying == 0 }

pub fn Migration.is_over(self) -> Bool {
  @is_day_done() and (@stage.next() is none or @census().roosting == 0)
}

// The strength of the sun, as a percentage.
pub fn Migration.sunshine(self) -> Int { ((sunset - @clock) * 100 / twilight_ticks).clamp(0, 100) }

pub fn Migration.gaps(self) -> List<Patch> {
  weather.gaps(@stage, @clock, @seed)
    .map(gap => Patch { ..gap, strength: gap.strength * @sunshine() / 100 })
}

// `mean_fat` leaves out the cranes that were left behind.
pub data Census {
  waiting: Size = 0,
  flying: Size = 0,
  roosting: Size = 0,
  stranded: Size = 0,
  left_behind: Size = 0,
  mean_fat: Int = 0,
}

pub fn Migration.census(self) -> Census {
  claim result.waiting + result.flying + result.roosting + result.stranded + result.left_behind
    == flock.flock_size

  var count = Census {}, fat = 0
  for k, bird in @birds.cranes {
    invariant count.waiting + count.flying + count.roosting + count.stranded + count.left_behind
      == k

    match bird.activity {
      :waiting(_) => count.waiting += 1
      :flapping | :circling | :gliding(_) | :spent => count.flying += 1
      :roosting => count.roosting += 1
      :stranded => count.stranded += 1
      :left_behind => count.left_behind += 1
    }

    if bird.activity is not :left_behind { fat += bird.fat }
  }

  Census { ..count, mean_fat: fat / max(flock.flock_size - count.left_behind, 1) }
}
