// The ridge that the cranes cross. Its skyline is the very ground that the rules use.
import gpu
import shading { Rgb, Vec2, clamp, exp, fract, mix, noise, rgb, smoothstep, vec2 }
import ../rules/land { Land, meter, plot_width }
import ../rules/route { snow_line, tree_line }
import ./light { Light }
import ./relief { Face, billows, carve }

const plot_meters = F32(plot_width / meter)

// The height of each plot, in meters.
pub fn heights_of(ground: Land) -> gpu.Buffer<F32> {
  gpu.Buffer.of(ground.plots.map(plot => F32(plot.height) / meter))
}

// Reads between the values of a list that has one for each plot.
pub fn along(values: gpu.Buffer<F32>, x: F32) -> F32 {
  items = values.items()
  place = clamp(x / plot_meters, 0, F32(items.size) - 2)
  plot = place.to_int_clamped(0, 1_000_000)
  mix(items[plot], items[plot + 1], fract(place))
}

// `depth` is how far the place is below the skyline.
pub fn face_at(heights: gpu.Buffer<F32>, place: Vec2, depth: F32) -> Face {
  x = place.x + (noise(place / 260) - 0.5) * min(depth, 700) * 0.6
  reach = 50 + max(depth, 0) * 0.22
  slope = (along(heights, x + reach) - along(heights, x - reach)) / (2 * reach)
  carve((place + noise(place / 40) * 14) / 460, clamp(slope * 1.2, -0.9, 0.9))
}

// `patch` is the light of any patches of sun that fall there.
pub fn color(face: Face, place: Vec2, depth: F32, hour: Light, patch: Rgb) -> Rgb {
  // The route lies under thin cloud, so it's dimmer than the far summits.
  sunlit = face.sunlit(hour.side) * mix(0.25, 0.62, smoothstep(1100, 0, depth))
  rim = exp(-max(depth, 0) / 9) * 0.45
  ground = surface(face, place, depth)
  hour.on(ground, sunlit + rim) + ground * patch * (0.35 + sunlit)
}

// Snow lies lower in the gullies than on the spurs. At the skyline it starts just where the rules
// say.
fn surface(face: Face, place: Vec2, depth: F32) -> Rgb {
  mottle = billows(place / 130)
  ragged = (face.rib * 260 + (mottle - 0.5) * 160) * smoothstep(0, 90, depth)
  forest = rgb(0.018, 0.06, 0.06).mix(rgb(0.06, 0.115, 0.065), mottle)
  meadow = rgb(0.17, 0.135, 0.05).mix(rgb(0.22, 0.11, 0.05), mottle)
  rock = rgb(0.11, 0.095, 0.12).mix(rgb(0.25, 0.18, 0.17), mottle)

  above_trees = place.y - tree_line(place.x) + ragged * 0.6
  bare =
    forest.mix(meadow, smoothstep(-90, 30, above_trees)).mix(rock, smoothstep(90, 300, above_trees))
  bare.mix(
    rgb(0.86, 0.88, 0.95),
    smoothstep(-9, 9, min(place.y - snow_line(place.x), 135) - ragged),
  )
}
