// Where a crane is drawn, and how it holds itself. Poses are blended from one tick to the next.
import math { tau }
import shading { Vec2, cos, mix, random, vec2 }
import ../rules/crane { Crane, ticks_per_turn }
import ../rules/flight { spiral_radius }
import ../rules/land { meter }
import ./lens { in_meters }

// We look down a little, so the far side of a circle is drawn higher. That makes a climb a coil.
const tilt: F32 = 0.36

// How far a standing crane turns in a tick, in radians.
const pivot: F32 = 0.3

// The angles are in radians. `effort` is 1 while it flaps, and `standing` is 1 once it has landed.
pub data Pose { at: Vec2, yaw: F32, pitch: F32, bank: F32, effort: F32, standing: F32 }

pub fn Pose.of(bird: Crane) -> Pose {
  yaw = F32(bird.heading) * tau / ticks_per_turn
  radius = match bird.activity {
    :spiraling(place) => F32(spiral_radius(bird, place)) / meter
    else => F32(bird.nature.pace * ticks_per_turn) / meter / tau
  }

  // Some cranes are nearer to us than others, which spreads them over the lake.
  nearness = 4 + random(bird.id) * 62
  is_turning = bird.activity is :circling | :spiraling(_)
  Pose {
    at: in_meters(bird.at) + vec2(0, radius * (1 - cos(yaw)) * tilt - nearness),
    yaw,
    pitch: if is_turning { 0 } else { F32(bird.rise).atan2(F32(bird.run) + 600) },
    bank: if is_turning { 0.3 } else { 0 },
    effort: if bird.activity is :flapping { 1 } else { 0 },
    standing: if bird.is_airborne() { 0 } else { 1 },
  }
}

// The pose a tick later. The crane is exactly where the rules put it, but its body takes time to
// follow.
pub fn Pose.following(self, bird: Crane) -> Pose {
  wanted = Pose.of(bird)

  // One that lands partway round a spiral finishes its turn on the water.
  yaw = if not bird.is_airborne() and 0 < @yaw < tau - pivot { @yaw + pivot } else { wanted.yaw }
  Pose { ..@blend(wanted, 0.25), at: wanted.at, yaw }
}

pub fn Pose.blend(self, next: Pose, share: F32) -> Pose {
  Pose {
    at: @at.mix(next.at, share),
    yaw: mix(@yaw, if next.yaw < @yaw { next.yaw + tau } else { next.yaw }, share),
    pitch: mix(@pitch, next.pitch, share),
    bank: mix(@bank, next.bank, share),
    effort: mix(@effort, next.effort, share),
    standing: mix(@standing, next.standing, share),
  }
}
