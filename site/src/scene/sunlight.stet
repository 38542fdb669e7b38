// Patches of sunlight, the shafts that they come down in, and the glow of the ground that they've
// warmed. The air that rises from it is never drawn.
import gpu
import graphics { RenderPass }
import shading { Quad, Rgb, Vec2, abs, exp, mix, noise, rgb, smoothstep, vec2 }
import ../rules/air { Air, Patch, full_warmth, least_warmth, patch_radius }
import ../rules/land { Land, meter }
import ./clouds { Puff }
import ./lens { in_meters }
import ./light { Light }

const radius = F32(patch_radius / meter)
const shaft_height: F32 = 4200
const gold = rgb(1, 0.66, 0.16)

// `foot` is where it meets the skyline, and `strength` is from 0 to 1. So is `slant`, which is how
// much it leans toward the sun.
pub data Beam { foot: Vec2, strength: F32, slant: F32 }

pub fn Beam.of(patch: Patch, ground: Land, puffs: [Puff]) -> Beam {
  foot = in_meters(ground.surface(patch.x))

  // Shadows fall straight down, so a beam stands upright near a cloud, and meets it where it stops.
  var slant: F32 = 1
  for puff in puffs {
    slant = min(
      slant,
      1 - smoothstep(1300, 700, abs(puff.center.x - foot.x)) * smoothstep(0, 0.5, puff.density),
    )
  }

  // Cubing makes the player's full sun stand out from the gaps in the cloud.
  Beam { foot, strength: (F32(patch.strength) / 100).powi(3), slant }
}

// The light that the beams add to a place on the slope, which is `depth` below the skyline.
pub fn on_slope(beams: gpu.Buffer<Beam>, place: Vec2, depth: F32) -> Rgb {
  var total: F32 = 0
  for beam in beams.items() {
    off_center = vec2((place.x - beam.foot.x) / radius, (depth - 50) / 250).length()
    total += beam.strength * smoothstep(1.08, 0.45, off_center)
  }

  gold * (min(total, 1.2) * 6)
}

// How warm each plot is, from 0 where it lifts nothing to 1.
pub fn warmth_of(above: Air) -> gpu.Buffer<F32> {
  gpu.Buffer.of(
    above.columns.map(column => F32(max(column.warmth - least_warmth, 0)) / full_warmth)
  )
}

pub fn glow(warmth: F32, place: Vec2, depth: F32, seconds: F32) -> Rgb {
  flicker = 0.7 + 0.6 * noise(vec2(place.x / 38, place.y / 50 - seconds * 0.8))
  below = max(depth, 0)
  (rgb(1, 0.24, 0.03) * (exp(-below / 75) * 0.55) + gold * exp(-below / 10)) * (warmth * flicker)
}

pub fn paint_shafts(
  edit pass: RenderPass,
  beams: gpu.Buffer<Beam>,
  puffs: gpu.Buffer<Puff>,
  hour: Light,
  seconds: F32,
) {
  color = gold * (hour.sun * 0.8 + 0.35)
  pass.draw_quads(
    beams,
    :add,
    beam => {
      up = vec2(hour.side * 0.3 * beam.slant, 1) * (shaft_height / 2)
      Quad { center: beam.foot + up * 0.85, across: vec2(radius, 0), down: up * -1 }
    },
    (pixel, beam) => {
      passing = 1 - clouds.shadow(puffs, pixel.position_2d())
      color.with_alpha(shaft(pixel.uv, seconds) * beam.strength * passing)
    },
  )
}

// A shaft fans out from the sky in rays that shift slowly.
fn shaft(uv: Vec2, seconds: F32) -> F32 {
  across = (uv.x * 2 - 1) / mix(0.45, 1, uv.y)
  rays =
    noise(vec2(across * 4, seconds * 0.3)) * 0.7 + noise(vec2(across * 13, seconds * 0.5)) * 0.3
  fading = smoothstep(0, 1, uv.y) * smoothstep(1, 0.88, uv.y)
  smoothstep(1, 0.35, abs(across)) * fading * (0.08 + rays * 0.3)
}
