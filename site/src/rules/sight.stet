// What one crane can see of the others. Nothing here is given the air, which is invisible.
import ./cloud { Cloud, is_cloud_between }
import ./crane { Crane }
import ./flight { worthwhile_climb }
import ./land { Land, meter }

pub const sight_range = 2200 * meter

// A flapping bird goes up too, but that says nothing about the air.
pub fn is_climbing(bird: Crane) -> Bool {
  bird.activity is :circling and bird.rise >= worthwhile_climb
}

// The other crane is circling upward, within range, and with no ground or cloud between the two.
pub spec fn is_seen_climbing(watcher: Crane, other: Crane, ground: Land, clouds: [Cloud]) -> Bool {
  (across, up) = (watcher.at.x - other.at.x, watcher.at.height - other.at.height)
  other.id != watcher.id
    and other.activity is :circling
    and other.rise >= worthwhile_climb
    and across * across + up * up <= sight_range * sight_range
    and ground.is_open_between(watcher.at, other.at)
    and not is_cloud_between(watcher.at, other.at, clouds)
}

pub fn sees_climbing(watcher: Crane, other: Crane, ground: Land, clouds: [Cloud]) -> Bool {
  claim result == is_seen_climbing(watcher, other, ground, clouds)
  claim if result {
    other.rise > 0 and (other.at.x - watcher.at.x).abs() <= 2200 * meter
  }

  (across, up) = (other.at.x - watcher.at.x, other.at.height - watcher.at.height)
  other.id != watcher.id
    and is_climbing(other)
    and across * across + up * up <= sight_range * sight_range
    and not is_cloud_between(watcher.at, other.at, clouds)
    and ground.is_clear(watcher.at, other.at)
}

pub spec fn climbers_in_sight(
  watcher: Crane,
  flock: [Crane],
  ground: Land,
  clouds: [Cloud],
) -> [Crane] {
  flock.filter(other => is_seen_climbing(watcher, other, ground, clouds))
}
