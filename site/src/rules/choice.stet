// How a crane decides what to do next. It's given the lift that it feels, the land and the other
// birds, and never the air itself.
import ./air { Lift }
import ./cloud { Cloud }
import ./course { Course }
import ./crane { Activity, Crane, Target, farthest_place, ticks_per_turn }
import ./flight { circling_sink, worthwhile_climb }
import ./land { Land, Point, meter }
import ./sight { birds_heeded }
import ./targets { appears_reachable, has_nothing_in_reach, is_a_hop, is_witnessed, own_place }

// A crane that gets this near the ground has misjudged its glide.
const lowest_glide = 50 * meter

// A crane that comes to its place any higher than this spirals down.
const longest_drop = 20 * meter

// A crane doesn't turn back into the column that it's leaving, or stop flapping as soon as it
// starts.
const ticks_to_leave = 28
const shortest_flapping = 20

// What a crane has to go on. `lift` is what it feels, and the clouds only hide other birds.
pub data Senses { lift: Lift, flock: [Crane], course: Course, clouds: [Cloud] }

// The activity that the crane begins now, or none if it carries on.
pub fn choose(bird: Crane, senses: Senses) -> Activity? {
  claim never panics
  claim terminates
  claim if result is some(activity) {
    is_well_founded(bird, activity, senses)
  } else {
    may_carry_on(bird, senses)
  }

  claim goes_as_soon_as_it_can(bird, result else bird.activity, senses)

  // A glide to the lake can be too high from its start, if the crane is already over its place.
  begun = next_activity(bird, senses)
  if (begun else bird.activity) is :gliding(target)
      and arrives_too_high(bird, target, senses.course) {
    return :spiraling(spiral_place(target, senses.course))
  }

  begun
}

fn next_activity(bird: Crane, senses: Senses) -> Activity? {
  match bird.activity {
    :waiting(ticks) => if bird.ticks >= ticks { last_resort(bird, senses) } else { none }
    :flapping => while_flapping(bird, senses)
    :circling => while_circling(bird, senses)
    :gliding(target) => while_gliding(bird, target, senses)
    :spiraling(_) => while_spiraling(bird, senses.course)
    :spent => while_spent(bird, senses)
    :stranded => if senses.feels_lift() { :circling } else { none }
    :roosting | :left_behind => none
  }
}

// When a crane may begin each activity.
pub spec fn is_well_founded(bird: Crane, begun: Activity, senses: Senses) -> Bool {
  match begun {
    :circling => senses.lift > 0
    :gliding(target) => is_fair_target(bird, target, senses)
      and (not target.is_after_mother or is_its_mothers_way(bird, target, senses))
    :spiraling(place) => is_in_a_spiral(bird.at, place, senses.course)
      and senses.course.ground.clearance(bird.at) > 20 * meter
    :flapping => bird.fat > 0
    :spent =>
      bird.fat == 0 and has_nothing_in_reach(bird, senses.flock, senses.course, senses.clouds)
    :stranded => (bird.fat == 0 or bird.activity is :spent)
      and senses.course.ground.clearance(bird.at) <= 0
      and senses.course.ground.cover(bird.at.x) is not :water
    :roosting => is_on_lake(bird.at, senses.course)
    // Only dawn brings these.
    :waiting(_) | :left_behind => false
  }
}

// The target is above ground and appears reachable. If the crane expects lift there, that's because
// it sees another bird climb.
spec fn is_fair_target(bird: Crane, target: Target, senses: Senses) -> Bool {
  appears_reachable(bird, target.at, senses.course.ground)
    and senses.course.ground.clearance(target.at) >= 0
    and match target.goal {
      :climber(_) => is_witnessed(bird, target, senses.flock, senses.course.ground, senses.clouds)
      :roost => target.at == own_place(bird, senses.course)
      :slope =>
        is_a_hop(bird, target.at, senses.course.ground) and target.at.x <= senses.course.roost.x
    }
}

// Where its mother is going, if this crane is circling, faces the way ahead, and sees her leading.
spec fn lead_to_take(bird: Crane, senses: Senses) -> Target? {
  if bird.activity is not :circling or bird.heading != 0 { return none }
  sight.leading_target(bird, senses.flock, senses.course.ground, senses.clouds)
}

// The target is in the lake or the climb that she's making for, or else is her very spot.
spec fn is_its_mothers_way(bird: Crane, target: Target, senses: Senses) -> Bool {
  hers = lead_to_take(bird, senses) else return false
  match target.goal {
    :roost => hers.goal is :roost
    :climber(_) => hers.goal is :climber(_) and (target.at.x - hers.at.x).abs() < 480 * meter
    :slope => hers.goal is not :roost and target.at.x == hers.at.x
  }
}

// Whatever its caution, its patience and its climb, a young crane that has a lead to take makes for
// the lake if that's in reach, and otherwise goes after its mother if her climb or slope is.
pub spec fn goes_as_soon_as_it_can(bird: Crane, next: Activity, senses: Senses) -> Bool {
  hers = lead_to_take(bird, senses) else return true
  place = own_place(bird, senses.course)
  if targets.is_in_reach(bird, place, senses.course.ground) {
    next is :spiraling(_)
      or (next is :gliding(target)
        and target.goal is :roost
        and target.is_after_mother == (hers.goal is :roost))
  } else if not appears_reachable(bird, place, senses.course.ground)
      and hers.goal is not :roost
      and hers.at.x <= senses.course.roost.x
      and targets.can_hop_to(bird, hers.at.x, senses.course.ground) {
    next is :gliding(target) and target.is_after_mother
  }
}

// A crane mustn't get around the rule for glides by staying spent, or by flapping with no fat. Nor
// may it stay on the ground when it's time to go, or when the air there would give it a good climb.
pub spec fn may_carry_on(bird: Crane, senses: Senses) -> Bool {
  match bird.activity {
    :flapping => bird.fat > 0
    :spent => has_nothing_in_reach(bird, senses.flock, senses.course, senses.clouds)
    :waiting(ticks) => bird.ticks < ticks
    :stranded => not can_take_off(bird, senses.lift)
    :gliding(target) => may_glide_on(bird, target, senses.course.ground)
    :spiraling(_) => not is_on_lake(bird.at, senses.course)
    :circling | :roosting | :left_behind => true
  }
}

// A hop ends at its target, and a crane that has misjudged gives up its glide while it has fat to
// flap with.
spec fn may_glide_on(bird: Crane, target: Target, ground: Land) -> Bool {
  clearance = ground.clearance(bird.at)
  if target.goal is :roost { return clearance > 0 or bird.fat == 0 }
  bird.at.x < target.at.x and (clearance >= lowest_glide or bird.fat == 0)
}

pub spec fn can_take_off(bird: Crane, lift: Int) -> Bool {
  bird.activity is :stranded and lift - circling_sink >= worthwhile_climb
}

// The lakes are kilometers apart, so water that's this near to the middle of one belongs to it.
pub spec fn is_over_lake(at: Point, course: Course) -> Bool {
  course.ground.cover(at.x) is :water
    and course.roost.x - 1000 * meter < at.x < course.roost.x + 1000 * meter
}

pub spec fn is_on_lake(at: Point, course: Course) -> Bool {
  course.ground.clearance(at) <= 0 and is_over_lake(at, course)
}

// The crane is over the lake, and its spiral is around a place where cranes stand.
pub spec fn is_in_a_spiral(at: Point, place: Point, course: Course) -> Bool {
  is_over_lake(at, course) and (place.x - course.roost.x).abs() <= farthest_place
}

// Take away the clouds, and every bird that this crane doesn't see climbing or leading it, and it
// chooses just the same.
pub proof fn unseen_cranes_are_unknown(bird: Crane, senses: Senses) {
  spec seen = birds_heeded(bird, senses.flock, senses.course.ground, senses.clouds)
  claim choose(bird, senses) == choose(bird, Senses { ..senses, flock: seen, clouds: [] })

  sight.heeded_birds_are_enough(bird, senses.flock, senses.course.ground, senses.clouds)
}

// Having set off after its mother makes no difference to anything that a glider chooses.
pub proof fn every_glide_is_ordinary(bird: Crane, target: Target, senses: Senses) {
  spec following = Activity.gliding(Target { ..target, is_after_mother: true })
  spec alone = Activity.gliding(Target { ..target, is_after_mother: false })
  claim choose(Crane { ..bird, activity: following }, senses)
    == choose(Crane { ..bird, activity: alone }, senses)
}

fn Senses.feels_lift(self) -> Bool { @lift >= circling_sink + worthwhile_climb }

fn while_flapping(bird: Crane, senses: Senses) -> Activity? {
  if senses.feels_lift() { return :circling }
  if bird.ticks < shortest_flapping and bird.fat > 0 { return none }
  if any_target(bird, senses) is some(target) { return :gliding(target) }
  if bird.fat == 0 { :spent } else { none }
}

// A crane thinks of leaving once in each turn, as it comes round to face the way it's going.
fn while_circling(bird: Crane, senses: Senses) -> Activity? {
  if bird.heading != 0 { return none }
  if mothers_way(bird, senses) is some(target) {
    return :gliding(Target { ..target, is_after_mother: true })
  }

  is_topped_out = bird.idle_ticks > ticks_per_turn * 3 / 4
  spare = if is_topped_out { 0 } else { bird.nature.caution }
  if known_target(bird, spare, senses) is some(target) { return :gliding(target) }

  is_held_up = senses.lift > circling_sink / 2
  will_wait = is_held_up and bird.idle_ticks < bird.nature.patience * ticks_per_turn
  if is_topped_out and not will_wait { moving_on(bird, senses) } else { none }
}

// Where a young crane goes to keep with its mother. The lake comes first, so if that's in reach, it
// only goes after her if she's making for it too.
fn mothers_way(bird: Crane, senses: Senses) -> Target? {
  hers = try sight.mothers_target(bird, senses.flock, senses.course.ground, senses.clouds)
  to_lake = targets.to_own_place(bird, senses.course)
  if hers.goal is :roost { return to_lake }
  if to_lake is not none { return none }

  climbers = senses.flock.filter(
    other => sight.sees_climbing(bird, other, senses.course.ground, senses.clouds)
  )
  targets.same_hop(bird, hers, climbers, senses.course)
}

fn while_gliding(bird: Crane, target: Target, senses: Senses) -> Activity? {
  if target.goal is :roost { return while_landing(bird, senses) }
  if senses.feels_lift() and bird.ticks > ticks_to_leave { return :circling }
  if senses.course.ground.clearance(bird.at) < lowest_glide {
    // Every target lies ahead, so a crane that can't flap holds its glide while any is in reach.
    resort = last_resort(bird, senses)
    is_held =
      resort is :gliding(_) or (resort is :spent and recalls_a_climb(bird, target, senses.course))
    if not is_held { return resort }
  }

  if bird.at.x >= target.at.x {
    return if senses.feels_lift() { :circling } else { moving_on(bird, senses) }
  }

  // A crane that's only searching gives that up as soon as it knows of something better.
  if target.goal is :slope { :gliding(try known_target(bird, 0, senses)) } else { none }
}

// The climb that a crane set off for still counts as in reach, though cloud may since have hidden
// it.
fn recalls_a_climb(bird: Crane, target: Target, course: Course) -> Bool {
  target.goal is :climber(_) and targets.expects_to_reach(bird, target.at, 0, course.ground)
}

// Coming in to land, a crane may skim the ground as long as that's falling away ahead of it.
fn while_landing(bird: Crane, senses: Senses) -> Activity? {
  if is_over_roost(bird, senses.course) { return landing(bird, senses.course) }

  ground = senses.course.ground
  is_short =
    ground.clearance(bird.at) <= 0 or ground.ground(bird.at.x + lowest_glide) > bird.at.height
  if is_short { last_resort(bird, senses) } else { none }
}

// Whether the next tick would bring the crane to its place, with too far still to drop.
fn arrives_too_high(bird: Crane, target: Target, course: Course) -> Bool {
  target.goal is :roost
    and target.at.x - bird.at.x <= bird.nature.pace
    and is_over_roost(bird, course)
    and course.ground.clearance(bird.at) > longest_drop
}

// A crane that has overshot every place moves its spiral in from the shore.
fn spiral_place(target: Target, course: Course) -> Point {
  middle = course.roost.x
  course.ground.surface(target.at.x.clamp(middle - farthest_place, middle + farthest_place))
}

fn while_spiraling(bird: Crane, course: Course) -> Activity? {
  if course.ground.clearance(bird.at) <= 0 and is_over_roost(bird, course) {
    :roosting
  } else {
    none
  }
}

fn while_spent(bird: Crane, senses: Senses) -> Activity? {
  if senses.feels_lift() { return :circling }
  if landing(bird, senses.course) is some(landed) { return landed }
  :gliding(try any_target(bird, senses))
}

// Water doesn't warm, so nothing could lift a crane that stopped on the wrong lake.
fn landing(bird: Crane, course: Course) -> Activity? {
  if course.ground.clearance(bird.at) > 0 { return none }
  if is_over_roost(bird, course) { return :roosting }
  if course.ground.cover(bird.at.x) is :water { none } else { :stranded }
}

fn is_over_roost(bird: Crane, course: Course) -> Bool {
  course.ground.cover(bird.at.x) is :water and (bird.at.x - course.roost.x).abs() < 1000 * meter
}

fn moving_on(bird: Crane, senses: Senses) -> Activity {
  if any_target(bird, senses) is some(target) { return :gliding(target) }
  if bird.fat > 0 { :flapping } else { :spent }
}

// A crane that's too low for comfort flaps. If it can't, it glides on while anything is in reach.
fn last_resort(bird: Crane, senses: Senses) -> Activity {
  if bird.fat > 0 { return :flapping }
  landing(bird, senses.course) else moving_on(bird, senses)
}

fn known_target(bird: Crane, spare: Size, senses: Senses) -> Target? {
  targets.to_own_place(bird, senses.course)
    else targets.best_climb(bird, senses.flock, spare, senses.course.ground, senses.clouds)
}

fn any_target(bird: Crane, senses: Senses) -> Target? {
  known_target(bird, 0, senses) else targets.farthest_slope(bird, senses.course)
}
