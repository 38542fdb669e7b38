// The lakes, which are seen from a little above, and so reach down from the skyline toward us.
import shading { Rgb, Vec2, abs, modulo, noise, rgb, smoothstep, vec2 }
import ../rules/route { Stage, lake_radius, stage_length }
import ./clouds
import ./lens { Lens, in_meters }
import ./light { Light }
import ./relief { summits }

const first_lake = in_meters(Stage.first.start())
const breadth: F32 = 135

// Roughly how many meters inside the nearest lake's shore a place is.
pub fn inside(x: F32, depth: F32) -> F32 {
  outward = vec2(from_middle(x) / (lake_radius + 15), (depth - 25) / (breadth - 25)).length()
  (1 - outward) * breadth + (noise(vec2(x / 70, depth / 22)) - 0.5) * 16
}

// The color of the slope, with any water laid over it.
pub fn over(
  slope: Rgb,
  place: Vec2,
  depth: F32,
  shade: F32,
  window: Lens,
  hour: Light,
  seconds: F32,
) -> Rgb {
  from_shore = inside(place.x, depth)
  ripples = noise(vec2(place.x / 70 - seconds * 0.3, depth / 4 + seconds * 0.4))
  deep = hour.on(rgb(0.01, 0.2, 0.27).mix(rgb(0.1, 0.42, 0.4), smoothstep(40, 0, from_shore)), 0.6)
  mirror = smoothstep(70, -20, depth) * 0.35 + smoothstep(0.62, 0.9, ripples) * 0.16 + 0.03
  slope.mix(
    clouds.dimmed(deep.mix(hour.horizon + 0.08, mirror), shade),
    window.coverage(from_shore),
  )
}

// Lays a low bank over the distance, so that a lake doesn't seem to end in midair. `height` counts
// from the skyline.
pub fn far_shore(distance: Rgb, x: F32, height: F32, window: Lens, hour: Light) -> Rgb {
  top = smoothstep(760, 260, abs(from_middle(x))) * (
    35 + summits(x / 330, 4) * 80 + noise(vec2(x / 14, 0)) * 9
  ) - 6
  bank = hour.on(rgb(0.03, 0.06, 0.065), 0.4).mix(hour.haze, 0.3 + smoothstep(70, 0, height) * 0.2)
  distance.mix(bank, window.coverage(top - height))
}

fn from_middle(x: F32) -> F32 {
  modulo(x - first_lake.x + stage_length / 2, stage_length) - stage_length / 2
}
