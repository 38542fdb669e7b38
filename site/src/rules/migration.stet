// One autumn's journey. The flock flies a stage each day, and roosts at a lake each night.
import ./air { Air, Patch, patch_radius }
import ./census { Census }
import ./choice { is_in_a_spiral, is_on_lake }
import ./cloud { Cloud, is_shaded }
import ./course { Course }
import ./crane { Crane, full_fat }
import ./flock { Flock, flies_by_the_rules, last_departure, nightly_meal }
import ./land { Land, meter, plot_width }
import ./last_chance
import ./lingering { Lingering }
import ./route { Stage }
import ./weather

pub const ticks_per_second = 15

// These are times of day, in ticks since dawn.
pub const sunset = 1800
pub const midnight = 2100
pub const day_ticks = 2300
const twilight_ticks = 120

// From this time until dawn there's no cloud, so a crane that's stranded by then has a last chance.
const clear_evening = sunset - 20 * ticks_per_second

pub type Migration {
  pub readonly seed: Int,
  pub readonly ground: Land,
  pub readonly above: Air,
  pub readonly birds: Flock,
  // These include the wisps.
  pub readonly clouds: List<Cloud> = [],
  lingering: Lingering,
  pub readonly stage: Stage = :first,
  pub readonly clock: Size = 0,
  // The grams of fat that the whole flock has spent so far.
  pub readonly burned: Int = 0,
}
  claim @above.covers(@ground)
  claim route.has_its_lakes(@ground)
  claim @clock < day_ticks
  claim if @clock >= sunset - 20 * ticks_per_second { @clouds.is_empty() }
  claim 0 <= @burned <= (Int(@stage) + 1) * flock.flock_size * full_fat - @birds.total_fat()
  claim every bird in @birds.cranes { is_where_it_belongs(bird, @stage, @clock, @ground) }
  claim every pub method { identical(self, old self) or is_fair_tick(old self, self) }

pub fn Migration.new(seed: Int) -> Migration {
  claim never panics
  claim terminates
  claim every bird in result.birds.cranes { bird.nature.is_sensible() }

  ground = route.survey(seed)
  Migration {
    seed,
    above: Air(ground),
    lingering: Lingering(ground),
    birds: Flock(Stage.first.start(), ground, seed),
    ground,
  }
}

// The same journey, in which the sun hasn't lingered anywhere yet.
pub fn Migration.without_lingering(take self) -> Migration {
  claim identical(result, Migration { ..self, lingering: result.lingering })

  Migration { ..self, lingering: Lingering(@ground) }
}

// ## A tick

// `aim` is where the player is holding the sun, if anywhere.
pub fn Migration.tick(edit self, aim: Int?) {
  claim never panics
  claim terminates
  claim is_fair_tick(old self, self)

  // Time only stands still at night, for a crane that's in the air or once the journey is over.
  claim @stage != old @stage
    or @clock > old @clock
    or (@clock == old @clock and @clock >= midnight and (@census().flying > 0 or @is_over()))

  // Nothing hurries the day while a crane is stranded.
  claim if old @clock < sunset and @birds.cranes.any(bird => bird.activity is :stranded) {
    @stage == old @stage and @clock == old @clock + 1
  }

  claim if aim is some(x) and old @clouds.is_empty() and old @sunshine() == 100 {
    last_chance.gains_enough(old @above, @above, @ground, x)
  }

  @warm_the_ground(aim)
  @count_lingering(aim)
  @fly_the_flock()
  @move_the_clock()
}

fn Migration.warm_the_ground(edit self, aim: Int?) {
  claim warms_no_shade(old @above, @above, @clouds)
  claim if aim is some(x) and @clouds.is_empty() and @sunshine() == 100 {
    last_chance.gains_enough(old @above, @above, @ground, x)
  }

  @above.tick(@clouds)
  spec cooled = @above
  for patch in @gaps() {
    invariant every k, column in @above.columns {
      column.warmth >= cooled.columns[k].warmth and column.reach == cooled.columns[k].reach
    }

    @above.warm(@ground, patch, @clouds)
  }

  if aim is some(x) {
    @above.warm(@ground, Patch { x, strength: @sunshine() }, @clouds)
  }
}

fn Migration.count_lingering(edit self, aim: Int?) {
  if @clock < clear_evening { @lingering.tick(aim, @is_rescue(aim), @ground, @clouds) }
}

// Whether there's a stranded crane in the player's patch.
fn Migration.is_rescue(self, aim: Int?) -> Bool {
  x = aim else return false
  @birds.cranes.any(
    bird => bird.activity is :stranded and bird.at.x - patch_radius <= x <= bird.at.x + patch_radius
  )
}

fn Migration.fly_the_flock(edit self) {
  claim flies_by_the_rules(old @birds, @birds, @above, course_of(@stage, @ground), @clouds)
  claim @burned == old @burned + old @birds.total_fat() - @birds.total_fat()
  claim if @birds.cranes.all(bird => not bird.is_airborne()) { are_at_rest(old @birds, @birds) }

  fat_before = @birds.total_fat()
  @birds.tick(@above, @stage.course(@ground), @clouds)
  @burned += fat_before - @birds.total_fat()
  proof stay_where_they_belong(old @birds, @birds, @above, @ground, @stage, @clock, @clouds)
  proof rest_while_down(old @birds, @birds, @above, course_of(@stage, @ground), @clouds)
}

fn Migration.move_the_clock(edit self) {
  proved require every bird in @birds.cranes {
    is_where_it_belongs(bird, @stage, @clock + 1, @ground)
  }

  claim if @stage == old @stage {
    identical(self, Migration { ..old self, clock: @clock, clouds: @clouds })
      and @clock == old @clock + old @clock_speed()
  } else {
    is_fair_dawn(old self, self)
      and identical(@above, old @above)
      and identical(@ground, old @ground)
  }

  clock = @clock + @clock_speed()
  if clock >= day_ticks and @stage.next() is some(next) {
    @bring_the_dawn(next)
  } else {
    (@clock, @clouds) = (clock, @clouds_at(clock))
  }
}

// The evening passes quickly once there's nobody left to help, and the night waits for the last
// crane to come down.
fn Migration.clock_speed(self) -> Size {
  claim result <= 4
  claim every bird in @birds.cranes {
    if bird.is_airborne() or bird.activity is :waiting(_) {
      result == if @clock < midnight { 1 } else { 0 }
    }
  }

  count = @census()
  if @clock >= midnight {
    return if count.flying > 0 or @is_over() { 0 } else { 2 }
  }

  needs_help = count.waiting + count.flying > 0 or (count.stranded > 0 and @clock < sunset)
  if needs_help { 1 } else { 4 }
}

fn Migration.bring_the_dawn(edit self, next: Stage) {
  proved require Int(next) == Int(@stage) + 1 and @clock >= midnight and @census().flying == 0

  (@stage, @clock, @lingering) = (next, 0, Lingering(@ground))
  @birds.wake()
  @clouds = @clouds_at(0)
}

// The drifting clouds and the raised ones, which all thin away as evening comes.
fn Migration.clouds_at(self, clock: Size) -> List<Cloud> {
  if clock >= clear_evening { return [] }
  clouds = weather.drifting(@stage, clock, @seed, @ground) + @lingering.clouds(@ground)
  clouds.map(cloud => Cloud { ..cloud, density: min(cloud.density, (clear_evening - clock) * 3) })
}

// ## How things stand

pub fn Migration.census(self) -> Census { Census.of(@birds) }

pub fn Migration.is_day_done(self) -> Bool { @clock >= midnight and @census().flying == 0 }

pub fn Migration.is_over(self) -> Bool {
  // Every crane is down, and none has anywhere left to go.
  claim result
    == (@clock >= midnight and every bird in @birds.cranes {
      bird.activity is :stranded | :left_behind or (bird.activity is :roosting and @stage is :fifth)
    })

  @is_day_done() and (@stage.next() is none or @census().roosting == 0)
}

// The strength of the sun, as a percentage.
pub fn Migration.sunshine(self) -> Int { ((sunset - @clock) * 100 / twilight_ticks).clamp(0, 100) }

pub fn Migration.gaps(self) -> List<Patch> {
  weather.gaps(@stage, @clock, @seed)
    .map(gap => Patch { ..gap, strength: gap.strength * @sunshine() / 100 })
}

// Whether the player's sun, if it's held at x, is feeding a wisp.
pub fn Migration.is_gathering_cloud(self, x: Int) -> Bool {
  @clock < clear_evening and not @is_rescue(x) and @lingering.is_gathering(x, @ground, @clouds)
}

// ## What the claims mean

// The claims are about the stage's own lake and crest, whatever course the code gives the flock.
spec fn course_of(stage: Stage, ground: Land) -> Course {
  Course { ground, roost: stage.roost(), crest_x: stage.crest_x(ground) }
}

spec fn is_where_it_belongs(bird: Crane, stage: Stage, clock: Size, ground: Land) -> Bool {
  clearance = ground.clearance(bird.at)
  match bird.activity {
    :waiting(ticks) => clearance == 0 and clock <= bird.ticks <= ticks <= last_departure
    :flapping | :circling | :gliding(_) | :spent => clearance >= 0
    :spiraling(_) => clearance >= 0 and spirals_over_the_lake(bird, stage, ground)
    :roosting => clearance == 0 and is_on_lake(bird.at, course_of(stage, ground))
    // Water doesn't warm, so nothing could lift a crane that was stranded on it.
    :stranded => clearance == 0 and ground.cover(bird.at.x) is not :water
    // No crane is ever left hanging in the air, or left with fat that it could have flown on.
    :left_behind => clearance == 0 and bird.fat == 0
  }
}

spec fn spirals_over_the_lake(bird: Crane, stage: Stage, ground: Land) -> Bool {
  opaque

  if bird.activity is :spiraling(place) { is_in_a_spiral(bird.at, place, course_of(stage, ground)) }
}

// The land stays as it is, its shade stays cool, and either the cranes fly by their rules or the
// next day dawns.
spec fn is_fair_tick(was: Migration, now: Migration) -> Bool {
  identical(now.ground, was.ground)
    and warms_no_shade(was.above, now.above, was.clouds)
    and if now.stage == was.stage {
      flies_by_the_rules(
        was.birds,
        now.birds,
        now.above,
        course_of(now.stage, now.ground),
        was.clouds,
      ) and now.burned == was.burned + was.birds.total_fat() - now.birds.total_fat()
    } else {
      is_fair_dawn(was, now)
    }
}

spec fn warms_no_shade(was: Air, now: Air, clouds: [Cloud]) -> Bool {
  every k, column in was.columns {
    if is_shaded(k * plot_width, clouds) {
      k < now.columns.size and now.columns[k].warmth <= column.warmth
    }
  }
}

// Dawn only comes after midnight, with every crane down. It feeds just those that are on the lake.
spec fn is_fair_dawn(was: Migration, now: Migration) -> Bool {
  Int(now.stage) == Int(was.stage) + 1
    and was.clock >= midnight
    and now.clock == 0
    and now.burned == was.burned
    and every k, before in was.birds.cranes {
      after = now.birds.cranes[k]
      has_arrived = before.activity is not :left_behind
        and is_on_lake(before.at, course_of(was.stage, was.ground))
      was.ground.clearance(before.at) == 0
        and after.at == before.at
        and after.nature == before.nature
        and if has_arrived {
          after.activity is :waiting(_) and after.fat == min(before.fat + nightly_meal, full_fat)
        } else {
          after.activity is :left_behind and after.fat == before.fat
        }
    }
}

// A crane that's still waiting has kept up with the clock, and a spiral is narrower than the water
// beyond the farthest place.
proof fn stay_where_they_belong(
  was: Flock,
  now: Flock,
  above: Air,
  ground: Land,
  stage: Stage,
  clock: Size,
  clouds: [Cloud],
) {
  require above.covers(ground) and route.has_its_lakes(ground) and clock < day_ticks
  require flies_by_the_rules(was, now, above, course_of(stage, ground), clouds)
  require every bird in was.cranes { is_where_it_belongs(bird, stage, clock, ground) }
  claim every bird in now.cranes { is_where_it_belongs(bird, stage, clock + 1, ground) }

  prove every k, bird in now.cranes { spirals_over_the_lake(bird, stage, ground) } by {
    route.lake_is_unbroken(ground, stage, now.cranes[k].at.x)
  }
}

// No crane has moved or burned any fat, and the same ones have been left behind.
spec fn are_at_rest(was: Flock, now: Flock) -> Bool {
  now.total_fat() == was.total_fat() and every k, after in now.cranes {
    before = was.cranes[k]
    after.at == before.at
      and after.fat == before.fat
      and after.nature == before.nature
      and (after.activity is :left_behind) == (before.activity is :left_behind)
  }
}

// Dawn comes at the end of a tick in which every crane is down, so that tick changes none of them.
proof fn rest_while_down(was: Flock, now: Flock, above: Air, course: Course, clouds: [Cloud]) {
  require above.covers(course.ground) and flies_by_the_rules(was, now, above, course, clouds)
  claim if now.cranes.all(bird => not bird.is_airborne()) { are_at_rest(was, now) }

  prove every k, after in now.cranes { after.is_airborne() or after.fat == was.cranes[k].fat }
}
