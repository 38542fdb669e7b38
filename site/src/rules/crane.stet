// What a crane is. flight.stet moves one, and choice.stet decides what it does next.
import ./air { highest_air }
import ./land { Point, longest_land, meter }

// Fat is counted in whole grams.
pub const full_fat = 900
pub type Fat = Int where 0 <= it <= full_fat

// The height that a gram of fat buys, in centimeters.
pub const flap_climb = 420

const highest_flight = highest_air + full_fat * flap_climb
pub type Rise = Int where -highest_flight <= it <= highest_flight
pub type Ticks = Int where it >= 0

// How far around its circle a crane has turned. At 0 it faces along the route.
pub const ticks_per_turn = 44
pub type Heading = Int where 0 <= it < ticks_per_turn

// A crane glides toward another that it has seen climbing, toward the lake, or, knowing of no lift,
// toward a slope where it hopes to feel some.
pub type Goal = climber(id: Size) | roost | slope

// `is_after_mother` only says why a young crane set off. The glide is like any other.
pub data Target { at: Point, goal: Goal, is_after_mother: Bool = false }

// A crane that reaches its place in the lake too high comes down by `spiraling` around it. One is
// `spent` if it has nothing to glide to and no fat to flap with. It comes down, and on dry land is
// then `stranded` until it feels lift, or is left behind at dawn.
pub type Activity =
  | waiting(ticks: Int)
  | flapping
  | circling
  | gliding(Target)
  | spiraling(place: Point)
  | spent
  | stranded
  | roosting
  | left_behind

// In still air, every crane really glides this far for each hundred that it sinks.
pub const true_glide = 550

pub type Glide = Int where it > 0
pub type Pace = Int where 0 < it <= 100 * meter

// Each crane has its own place in a lake, which is at most this far from the middle.
pub const farthest_place = 300 * meter
pub type PlaceOffset = Int where -farthest_place <= it <= farthest_place

// What makes one crane differ from the next.
pub data Nature {
  // Its speed, in centimeters for each tick. A faster crane turns in wider circles.
  pace: Pace = 1200,
  // What it believes `true_glide` to be.
  believed_glide: Glide = true_glide,
  // The height that it likes to have to spare, before it gives up a good climb.
  caution: Size = 0,
  // How many turns it will wait at the top of a column for another bird to show the way.
  patience: Size = 0,
  // How far its place is from the middle of a lake.
  place_offset: PlaceOffset = 0,
}

// A crane that believed it could glide any distance would find every height sufficient.
pub spec fn Nature.is_sensible(self) -> Bool { @believed_glide * 3 <= true_glide * 4 }

// A crane is within the world, and no higher than the air and the fat that it has burned could have
// taken it.
pub data Crane {
  id: Size,
  at: Point,
  activity: Activity,
  nature: Nature = Nature {},
  fat: Fat = full_fat,
  heading: Heading = 0,
  // How many ticks it has spent on this activity.
  ticks: Ticks = 0,
  // This counts up while it has no worthwhile climb, and down while it has a brisk one.
  idle_ticks: Ticks = 0,
  // How far it moved, onward and upward, in the last tick.
  run: Int = 0,
  rise: Rise = 0,
} where 0 <= at.x <= longest_land and 0 <= at.height <= highest_flight - fat * flap_climb

// Cranes are numbered by family: a mother, a father and then their young one.
pub const family_size = 3

// Only a young crane has a mother in the flock.
pub fn Crane.mother(self) -> Size? {
  if @id % family_size == 2 { @id - 2 } else { none }
}

pub fn Crane.is_airborne(self) -> Bool {
  @activity is :flapping | :circling | :gliding(_) | :spiraling(_) | :spent
}
