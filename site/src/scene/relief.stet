// The patterns that mountains and clouds are made from.
import math { tau }
import shading { Vec2, abs, direction, floor, fract, noise, smoothstep, vec2 }

// A number from 0 to 1 that looks random, for a cell of a grid.
pub fn scatter(cell: Vec2) -> F32 {
  stirred = (cell * vec2(0.1317, 0.1873) + vec2(0.37, 0.11)).map(fract) * 41
  fract(stirred.x * stirred.y * (stirred.x + stirred.y) * 0.37)
}

// Soft lumps on lumps, from 0 to 1.
pub fn billows(at: Vec2) -> F32 {
  noise(at) * 0.53
    + noise(at * 2.1 + 7) * 0.27
    + noise(at * 4.3 + 3) * 0.13
    + noise(at * 9.1) * 0.07
}

// A line of pointed summits, from 0 to 1, that are about one unit apart.
pub fn summits(x: F32, seed: F32) -> F32 {
  along = x + noise(vec2(x * 0.9, seed)) * 0.55
  point = 1 - abs(fract(along) * 2 - 1)
  point * (0.6 + 0.4 * point) * (0.35 + 0.65 * scatter(vec2(floor(along), seed)))
}

// A mountainside at one place. `fall` points downhill, and `rib` runs from -1 in a gully to 1 on a
// spur.
pub data Face { fall: Vec2, rib: F32 }

// Cuts gullies into a face whose skyline has this slope. Each set runs down the sides of the larger
// ones before it, so they branch as real ones do.
pub fn carve(at: Vec2, slope: F32) -> Face {
  var face = Face { fall: vec2(-slope, -1), rib: 0 }
  var scale: F32 = 1, depth: F32 = 0.62
  for _ in 0..4 {
    across = face.fall.normalize_or_zero().perpendicular()
    wave = stripes(at * scale, across)
    face.fall += across * (wave.y / (abs(wave.y) + 0.18) * depth)
    face.rib += wave.x * depth * 0.55
    scale *= 2.3
    depth *= 0.72
  }

  face
}

// The cosine and sine of stripes that wander, and that repeat in the direction `across`.
fn stripes(at: Vec2, across: Vec2) -> Vec2 {
  (cell, within) = (at.map(floor), at.map(fract))
  var sum = Vec2.zero()
  for corner in [vec2(0, 0), vec2(1, 0), vec2(0, 1), vec2(1, 1)] {
    offset = within - corner
    weight = smoothstep(1, 0, abs(offset.x)) * smoothstep(1, 0, abs(offset.y))
    sum += direction((offset.dot(across) + scatter(cell + corner)) * tau) * weight
  }

  sum / (sum.length() + 0.15)
}

// The share of the sun that the face gets, when the sun is on this side.
pub fn Face.sunlit(self, side: F32) -> F32 {
  facing = @fall.x * side
  smoothstep(-0.06, 0.12, facing) * 0.6 + smoothstep(-1.2, 1.2, facing) * 0.4
}
