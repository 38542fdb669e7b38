// What one crane can see of the others. Nothing here is given the air, which is invisible.
import ./cloud { Cloud, is_cloud_between }
import ./crane { Crane, Target }
import ./flight { worthwhile_climb }
import ./land { Land, meter }

pub const sight_range = 2200 * meter

// A flapping bird goes up too, but that says nothing about the air.
pub fn is_climbing(bird: Crane) -> Bool {
  bird.activity is :circling and bird.rise >= worthwhile_climb
}

// The other crane is within range, with no ground or cloud between the two.
spec fn is_in_view(watcher: Crane, other: Crane, ground: Land, clouds: [Cloud]) -> Bool {
  (across, up) = (watcher.at.x - other.at.x, watcher.at.height - other.at.height)
  across * across + up * up <= sight_range * sight_range
    and ground.is_open_between(watcher.at, other.at)
    and not is_cloud_between(watcher.at, other.at, clouds)
}

fn sees(watcher: Crane, other: Crane, ground: Land, clouds: [Cloud]) -> Bool {
  (across, up) = (other.at.x - watcher.at.x, other.at.height - watcher.at.height)
  across * across + up * up <= sight_range * sight_range
    and not is_cloud_between(watcher.at, other.at, clouds)
    and ground.is_clear(watcher.at, other.at)
}

// The other crane is in view, and circling upward.
pub spec fn is_seen_climbing(watcher: Crane, other: Crane, ground: Land, clouds: [Cloud]) -> Bool {
  other.id != watcher.id
    and other.activity is :circling
    and other.rise >= worthwhile_climb
    and is_in_view(watcher, other, ground, clouds)
}

pub fn sees_climbing(watcher: Crane, other: Crane, ground: Land, clouds: [Cloud]) -> Bool {
  claim result == is_seen_climbing(watcher, other, ground, clouds)
  claim if result {
    other.rise > 0 and (other.at.x - watcher.at.x).abs() <= 2200 * meter
  }

  other.id != watcher.id and is_climbing(other) and sees(watcher, other, ground, clouds)
}

pub spec fn climbers_in_sight(
  watcher: Crane,
  flock: [Crane],
  ground: Land,
  clouds: [Cloud],
) -> [Crane] {
  flock.filter(other => is_seen_climbing(watcher, other, ground, clouds))
}

// The watcher is young, and the other crane is its own mother, in view and gliding ahead of it.
pub spec fn is_seen_leading(watcher: Crane, other: Crane, ground: Land, clouds: [Cloud]) -> Bool {
  other.id % 3 == 0
    and watcher.id == other.id + 2
    and other.activity is :gliding(_)
    and other.at.x > watcher.at.x
    and is_in_view(watcher, other, ground, clouds)
}

pub spec fn leading_target(
  watcher: Crane,
  flock: [Crane],
  ground: Land,
  clouds: [Cloud],
) -> Target? {
  mother = try flock.first_where(other => is_seen_leading(watcher, other, ground, clouds))
  if mother.activity is :gliding(target) { target } else { none }
}

// All the birds that a crane may go by: the climbers that it sees and, only while it circles, a
// mother who's leading it.
pub spec fn birds_heeded(watcher: Crane, flock: [Crane], ground: Land, clouds: [Cloud]) -> [Crane] {
  flock.filter(
    other => is_seen_climbing(watcher, other, ground, clouds)
      or (watcher.activity is :circling and is_seen_leading(watcher, other, ground, clouds))
  )
}

// Among just those birds, and under a clear sky, it sees the same climbers and the same lead.
pub proof fn heeded_birds_are_enough(
  watcher: Crane,
  flock: [Crane],
  ground: Land,
  clouds: [Cloud],
) {
  spec heeded = birds_heeded(watcher, flock, ground, clouds)
  claim climbers_in_sight(watcher, heeded, ground, [])
    == climbers_in_sight(watcher, flock, ground, clouds)
  claim if watcher.activity is :circling {
    leading_target(watcher, heeded, ground, []) == leading_target(watcher, flock, ground, clouds)
  }

  if flock.size > 0 { heeded_birds_are_enough(watcher, flock[1..], ground, clouds) }
}

// Where a young crane's mother is going, if it sees her gliding ahead of it.
pub fn mothers_target(watcher: Crane, flock: [Crane], ground: Land, clouds: [Cloud]) -> Target? {
  claim result == leading_target(watcher, flock, ground, clouds)

  id = try watcher.mother()
  mother = try flock.first_where(other => {
    other.id == id
      and other.activity is :gliding(_)
      and other.at.x > watcher.at.x
      and sees(watcher, other, ground, clouds)
  })

  if mother.activity is :gliding(target) { target } else { none }
}
