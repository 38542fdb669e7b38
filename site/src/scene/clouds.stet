// The near clouds, and the shadows that they cast. Each fills the box that the rules give it.
import gpu
import graphics { RenderPass }
import shading { Quad, Rgb, Rgba, Vec2, abs, mix, rgb, smoothstep, vec2 }
import ../rules/cloud { Cloud, half_height, half_width, least_density }
import ../rules/land { meter }
import ./lens { in_meters }
import ./light { Light }
import ./relief { billows }

const half_size = vec2(F32(half_width / meter), F32(half_height / meter))

// A shadow's edge is blurred by this many meters each way.
const penumbra: F32 = 16

// `density` and `shade` are from 0 to 1. A wisp has no shade.
pub data Puff { center: Vec2, density: F32, shade: F32 }

pub fn Puff.of(one: Cloud) -> Puff {
  Puff {
    center: in_meters(one.at),
    density: F32(one.density) / 100,
    shade: smoothstep(least_density - 1, least_density + 12, F32(one.density)),
  }
}

// How much of the sun is kept from a place, from 0 to 1. It's no more under two clouds than one.
pub fn shadow(puffs: gpu.Buffer<Puff>, place: Vec2) -> F32 {
  var deepest: F32 = 0
  for puff in puffs.items() {
    offset = place - puff.center
    within = smoothstep(half_size.x + penumbra, half_size.x - penumbra, abs(offset.x))
    deepest = max(deepest, puff.shade * within * smoothstep(half_size.y * 0.8, 0, offset.y))
  }

  deepest
}

// What's left of a color in this much shadow.
pub fn dimmed(color: Rgb, shadow: F32) -> Rgb { color.mix(color * rgb(0.27, 0.31, 0.42), shadow) }

// `opacity` is that of a whole cloud's middle.
pub fn paint(edit pass: RenderPass, puffs: gpu.Buffer<Puff>, opacity: F32, hour: Light) {
  pass.draw_quads(
    puffs,
    :alpha,
    puff => Quad.rectangle(puff.center, half_size * 3.2, 0),
    (pixel, puff) => puff.color_at(pixel.position_2d(), opacity, hour),
  )
}

// A cloud is brightest on the billows that face the sun. It's kept grayer than a crane or a coil.
fn Puff.color_at(self, place: Vec2, opacity: F32, hour: Light) -> Rgba {
  offset = place - @center
  thickness = @thickness(offset)
  sunward = thickness - @thickness(offset + vec2(hour.side * 26, 34))
  sunlit = smoothstep(-0.12, 0.5, sunward) * 0.7 + smoothstep(-0.8, 1, offset.y / half_size.y) * 0.3
  color =
    rgb(0.56, 0.56, 0.54) * (hour.shade + hour.sun * (sunlit * 0.75 + 0.2)) + hour.horizon * 0.05

  // A wisp is only the thickest shreds of the cloud that it will be.
  edge = mix(0.25, -0.1, smoothstep(0, 0.8, @density))
  color.with_alpha(
    smoothstep(edge, edge + 0.55, thickness) * smoothstep(0, 0.5, @density).sqrt() * opacity
  )
}

// This is about 1 in the middle and 0 at the edge. The billows roll slowly as the cloud drifts.
fn Puff.thickness(self, offset: Vec2) -> F32 {
  across = (offset / half_size).map(abs)
  outward = (across.x.powi(3) + across.y.powi(3)).sqrt()
  lumps = billows((offset + @center * 0.3) / vec2(135, 105)) - 0.5
  (1 - outward) * 1.1 + 0.15 + lumps * mix(0.8, 1.6, smoothstep(-1, 0.5, offset.y / half_size.y))
}
