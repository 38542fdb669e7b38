// The ridge that the cranes cross. Its skyline is the very ground that the rules use.
import gpu
import shading { Rgb, Vec2, clamp, exp, fract, mix, noise, rgb, smoothstep, vec2 }
import ../rules/land { Land, meter, plot_width }
import ../rules/route { snow_line, tree_line }
import ./clouds { Puff }
import ./light { Light }
import ./relief { Face, billows, carve }
import ./sunlight { Beam }

const plot_meters = F32(plot_width / meter)

// `heights` and `warmth` have a value for each plot.
pub data Slopes {
  heights: gpu.Buffer<F32>,
  warmth: gpu.Buffer<F32>,
  beams: gpu.Buffer<Beam>,
  puffs: gpu.Buffer<Puff>,
  hour: Light,
  seconds: F32,
}

pub fn heights_of(ground: Land) -> List<F32> { ground.plots.map(plot => F32(plot.height) / meter) }

// Reads between the values of a list that has one for each plot.
pub fn along(values: [F32], x: F32) -> F32 {
  place = clamp(x / plot_meters, 0, F32(values.size) - 2)
  plot = place.to_int_clamped(0, 1_000_000)
  mix(values[plot], values[plot + 1], fract(place))
}

// Here and below, `depth` is how far the place is below the skyline.
pub fn face_at(heights: [F32], place: Vec2, depth: F32) -> Face {
  x = place.x + (noise(place / 260) - 0.5) * min(depth, 700) * 0.6
  reach = 50 + max(depth, 0) * 0.22
  slope = (along(heights, x + reach) - along(heights, x - reach)) / (2 * reach)
  carve((place + noise(place / 40) * 14) / 460, clamp(slope * 1.2, -0.75, 0.75))
}

pub fn Slopes.depth(self, place: Vec2) -> F32 { along(@heights.items(), place.x) - place.y }

pub fn Slopes.color(self, place: Vec2, depth: F32) -> Rgb {
  face = face_at(@heights.items(), place, depth)
  rim = exp(-max(depth, 0) / 9) * 0.6
  @lit(surface(face, place, depth), face.sunlit(@hour.side) + rim, place, depth)
}

// A shadow is deepest on the skyline, and fades down the face as a patch of sun does.
pub fn Slopes.shadow(self, place: Vec2, depth: F32) -> F32 {
  clouds.shadow(@puffs, place) * smoothstep(700, 340, depth)
}

// How anything on the slope looks, by the day's light and the patches of sun, and through the mist.
pub fn Slopes.lit(self, color: Rgb, sunlit: F32, place: Vec2, depth: F32) -> Rgb {
  shade = @shadow(place, depth)
  daylight = clouds.dimmed(@hour.on(color, sunlit * mix(0.7, 0.2, shade)), shade)
  patch = sunlight.on_slope(@beams, place, depth) * ((0.3 + sunlit * 0.7) * (1 - shade))
  glow = sunlight.glow(along(@warmth.items(), place.x), place, depth, @seconds)
  clear = daylight + (color + 0.03) * patch + glow * (0.6 + sunlit * 0.5)

  drift = billows(vec2((place.x - @seconds * 16) / 800, place.y / 190))
  clear.mix(
    @hour.mist() * (0.45 + drift * 0.6),
    smoothstep(330, 1500, depth * (0.45 + drift * 1.2)),
  )
}

// Snow lies lower in the gullies than on the spurs. At the skyline it starts just where the rules
// say.
fn surface(face: Face, place: Vec2, depth: F32) -> Rgb {
  mottle = billows(vec2(place.x / 150, (place.y + place.x * 0.3) / 70))
  ragged = (face.rib * 260 + (mottle - 0.5) * 260) * smoothstep(0, 90, depth)
  moss = rgb(0.012, 0.04, 0.04).mix(rgb(0.05, 0.09, 0.05), mottle)
  meadow = rgb(0.06, 0.09, 0.055).mix(rgb(0.15, 0.14, 0.07), mottle)
  rock = rgb(0.035, 0.035, 0.055).mix(rgb(0.2, 0.16, 0.16), mottle)

  above_trees = place.y - tree_line(place.x) + ragged * 0.6
  bare =
    moss.mix(meadow, smoothstep(-160, 0, above_trees)).mix(rock, smoothstep(20, 200, above_trees))
  above_snow = min(place.y - snow_line(place.x), 110) - ragged
  bare.mix(rgb(0.8, 0.84, 0.92), smoothstep(-7, 7, above_snow))
}
