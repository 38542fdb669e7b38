// All the cranes together. Other modules can only change a Flock through these methods, so the
// rules that are claimed here hold whatever the weather and the player do.
import random
import ./air { Air, is_possible_lift }
import ./choice { Senses, can_take_off, choose, is_over_lake, is_well_founded, may_carry_on }
import ./cloud { Cloud }
import ./course { Course }
import ./crane { Crane, Nature, family_size, farthest_place, full_fat }
import ./flight {
  fly, glides_for_height, is_paid_for, is_sound_move, spirals_down, wastes_no_height,
}
import ./land { Land, Point, meter }
import ./sight { birds_heeded }
import ./targets

pub const flock_size = 48

// The grams that a crane puts back on in a night at a lake.
pub const nightly_meal = 90

// The flock sets out with this many grams each or more, which is too few to cross on luck.
const leanest_start = 350

const ticks_between_families = 52
pub const last_departure = departure(flock_size - 1)

pub type Flock { pub readonly cranes: List<Crane> }
  claim @cranes.size == flock_size
  claim every k, bird in @cranes { bird.id == k }
  claim every bird in @cranes { bird.activity is not :spent | :stranded or bird.fat == 0 }
  // So a meal never leaves a crane higher than its fat allows.
  claim every bird in @cranes {
    bird.activity is not :roosting or bird.at.height <= land.highest_ground
  }

// A flock that's standing in a lake, and about to leave it.
pub fn Flock.new(lake: Point, ground: Land, seed: Int) -> Flock {
  proved require farthest_place <= lake.x <= land.longest_land - farthest_place
  claim every bird in result.cranes { ground.clearance(bird.at) == 0 and is_ready_to_leave(bird) }
  claim every bird in result.cranes { bird.nature.is_sensible() }

  Flock { cranes: List.filled_by(flock_size, id => hatch(id, lake, ground, seed)) }
}

fn hatch(id: Size, lake: Point, ground: Land, seed: Int) -> Crane {
  proved require id < flock_size
  proved require farthest_place <= lake.x <= land.longest_land - farthest_place
  claim never panics
  claim result.id == id and ground.clearance(result.at) == 0 and is_ready_to_leave(result)
  claim result.nature.is_sensible()

  var rng = random.stream(seed, id)
  nature = Nature {
    pace: rng.between(1050, 1700),
    believed_glide: rng.between(480, 720),
    caution: rng.between(0, 420) * meter,
    patience: rng.between(0, 4),
    place_offset: ((flock_size / 2 - id) * 11 + rng.between(-4, 4)) * meter,
  }

  at = ground.surface(lake.x + nature.place_offset)
  Crane {
    id,
    at,
    activity: :waiting(departure(id)),
    nature,
    fat: rng.between(leanest_start, full_fat),
  }
}

// Families leave one after another, so the early ones mark the lift for those behind.
fn departure(id: Size) -> Int {
  id / family_size * ticks_between_families + id % family_size * 7
}

pub spec fn is_ready_to_leave(bird: Crane) -> Bool {
  bird.activity is :waiting(ticks) and 0 <= ticks <= last_departure and bird.ticks == 0
}

pub fn Flock.total_fat(self) -> Int {
  claim 0 <= result <= flock_size * full_fat
  claim never panics

  @cranes.sum(bird => bird.fat)
}

pub fn Flock.tick(edit self, above: Air, course: Course, clouds: [Cloud]) {
  proved require above.covers(course.ground)
  claim never panics
  claim terminates
  claim flies_by_the_rules(old self, self, above, course, clouds)
  claim @total_fat() <= old @total_fat()

  // Every crane sees the others as they were before this tick, so their order doesn't matter.
  @cranes = @cranes.map(bird => {
    senses = Senses { lift: above.lift(course.ground, bird.at), flock: @cranes, course, clouds }
    proof advances_on_its_senses(bird, senses)
    advance(bird, senses)
  })
}

// All that's promised of the flock over one tick.
pub spec fn flies_by_the_rules(
  was: Flock,
  now: Flock,
  above: Air,
  course: Course,
  clouds: [Cloud],
) -> Bool {
  opaque

  require above.covers(course.ground)

  every k, before in was.cranes {
    senses = Senses {
      lift: above.lift(course.ground, before.at),
      flock: was.cranes,
      course,
      clouds,
    }

    after = now.cranes[k]
    keeps_the_rules(before, after, senses) and acts_on_its_senses(before, after, senses)
  }
}

spec fn keeps_the_rules(before: Crane, after: Crane, senses: Senses) -> Bool {
  opaque

  is_paid_for(before, after, senses.lift)
    and glides_for_height(before, after, senses.lift)
    and is_sound_move(before, after, senses.course.ground)
    and wastes_no_height(before, after, senses.lift, senses.course)
    and takes_to_lift(before, after, senses.lift)
    and keeps_its_glide(before, after, senses.course.ground)
    and choice.goes_as_soon_as_it_can(before, after.activity, senses)
    and never_stalls(before, after, senses.course)
    and spirals_down(before, after, senses.lift, senses.course.ground)
    and keeps_to_its_spiral(before, after)
    and (not can_take_off(before, senses.lift) or after.at.height > before.at.height)
    and (before.activity is not :stranded or after.activity is :stranded or after.rise > 0)
    and if after.activity == before.activity {
      may_carry_on(before, senses)
        and (before.activity is not :waiting(_) or after.ticks == before.ticks + 1)
    } else {
      before.activity is not :roosting | :left_behind
        and is_well_founded(before, after.activity, senses)
    }
}

// However low it is, a crane that has glided toward a climb or a slope for two seconds circles in
// air that rises 2.4 m a tick. Short of its target, those seconds only start again if it gives up a
// slope for something better.
spec fn takes_to_lift(before: Crane, after: Crane, lift: Int) -> Bool {
  :gliding(target) = before.activity else return true
  if target.goal is :roost { return true }
  if before.ticks >= 30 and lift >= 240 { return after.activity is :circling }
  if after.activity is :gliding(next) and before.at.x < target.at.x {
    after.ticks == before.ticks.saturating_add(1)
      or (target.goal is :slope and next.goal is not :slope)
  }
}

// Whatever it sees or no longer sees, a crane that's short of the climb that it set off for glides
// on, or else circles. That holds down to 50 m, and with no fat for as long as it can get there.
spec fn keeps_its_glide(before: Crane, after: Crane, ground: Land) -> Bool {
  :gliding(target) = before.activity else return true
  clearance = ground.clearance(before.at)
  can_go_on = clearance >= 50 * meter
    or (before.fat == 0 and clearance > 0 and targets.is_in_reach(before, target.at, ground))
  if target.goal is :climber(_) and before.at.x < target.at.x and can_go_on {
    after.activity == before.activity or after.activity is :circling
  }
}

// A glider that's more than 20 m above tonight's lake flies on at its full pace, unless it meets
// the ground or the end of the land.
spec fn never_stalls(before: Crane, after: Crane, course: Course) -> Bool {
  (ground, ahead) = (course.ground, before.at.x + before.nature.pace)
  if after.activity is :gliding(_)
      and is_over_lake(before.at, course)
      and ground.clearance(before.at) > 20 * meter {
    after.at.x == ahead
      or ground.clearance(after.at) == 0
      or ahead > ground.length()
      or after.at.height < ground.ground(ahead)
  }
}

// A spiral burns no fat, and only roosting ends it.
spec fn keeps_to_its_spiral(before: Crane, after: Crane) -> Bool {
  if before.activity is :spiraling(_) or after.activity is :spiraling(_) {
    after.fat == before.fat
      and (before.activity is not :spiraling(_)
        or after.activity == before.activity
        or after.activity is :roosting)
  }
}

// It does exactly what it would if it were told only of the lift where it is, the climbers that it
// sees, and a mother that it sees leading it. So it learns nothing from a cloud, or through one.
spec fn acts_on_its_senses(before: Crane, after: Crane, senses: Senses) -> Bool {
  opaque

  require is_possible_lift(senses.lift, before.at)

  after == advance(before, Senses {
    ..senses,
    flock: birds_heeded(before, senses.flock, senses.course.ground, senses.clouds),
    clouds: [],
  })
}

fn advance(bird: Crane, senses: Senses) -> Crane {
  proved require is_possible_lift(senses.lift, bird.at)
  claim never panics
  claim terminates
  claim keeps_the_rules(bird, result, senses)

  activity = choose(bird, senses) else return fly(bird, senses.lift, senses.course)
  fly(Crane { ..bird, activity, ticks: 0, idle_ticks: 0 }, senses.lift, senses.course)
}

proof fn advances_on_its_senses(bird: Crane, senses: Senses) {
  require is_possible_lift(senses.lift, bird.at)
  claim acts_on_its_senses(bird, advance(bird, senses), senses)

  choice.unseen_cranes_are_unknown(bird, senses)
}

// However the air differs in two skies, a crane that feels the same lift in both does exactly the
// same thing.
pub fn unfelt_air_is_unknown(
  birds: Flock,
  id: Size,
  one: Air,
  other: Air,
  course: Course,
  clouds: [Cloud],
) -> Bool {
  proved require id < flock_size and one.covers(course.ground) and other.covers(course.ground)
  claim result

  var in_one = copy birds, in_other = copy birds
  in_one.tick(one, course, clouds)
  in_other.tick(other, course, clouds)
  at = birds.cranes[id].at
  one.lift(course.ground, at) != other.lift(course.ground, at)
    or in_one.cranes[id] == in_other.cranes[id]
}

// At dawn, the cranes that reached the lake have fed and will fly on. The rest stay where they are.
pub fn Flock.wake(edit self) {
  claim never panics
  claim every k in 0..flock_size {
    (before, after) = ((old @cranes)[k], @cranes[k])
    after.at == before.at
      and after.nature == before.nature
      and if before.activity is :roosting {
        is_ready_to_leave(after) and after.fat == min(before.fat + nightly_meal, full_fat)
      } else {
        after.activity is :left_behind and after.fat == before.fat
      }
  }

  @cranes = @cranes.map(woken)
}

fn woken(bird: Crane) -> Crane {
  if bird.activity is not :roosting { return Crane { ..bird, activity: :left_behind } }
  fat = min(bird.fat + nightly_meal, full_fat)
  Crane { ..bird, activity: :waiting(departure(bird.id)), ticks: 0, fat }
}
