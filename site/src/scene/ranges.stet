// The ranges behind the route. They're only scenery, and are kept dim so that trails show against
// them.
import shading { Rgb, Rgba, Vec2, abs, clamp, floor, fract, mix, noise, rgb, smoothstep, vec2 }
import ./lens { Lens }
import ./light { Light }
import ./relief { billows, carve, scatter, summits }
import ./sky

// The summits stand up to `height` above `foot`, and about `spacing` apart.
data Range { pace: F32, foot: F32, height: F32, spacing: F32, snow_line: F32, haze: F32 }

const far_to_near = [
  Range { pace: 0.12, foot: 1400, height: 1000, spacing: 1900, snow_line: 1640, haze: 0.5 },
  Range { pace: 0.28, foot: 850, height: 850, spacing: 1500, snow_line: 1750, haze: 0.62 },
  Range { pace: 0.5, foot: 230, height: 800, spacing: 1750, snow_line: 1900, haze: 0.42 },
]

// Everything that lies behind the route, sky included.
pub fn color(place: Vec2, window: Lens, hour: Light, seconds: F32) -> Rgb {
  // Working from near to far means that nothing hidden has to be shaded.
  var seen = shading.black
  var uncovered: F32 = 1
  for range in reverse far_to_near {
    at = window.on_layer(place, range.pace)
    depth = range.skyline(at.x) - at.y
    share = window.coverage(depth) * uncovered
    if share > 0 { seen += range.face(at, depth, hour, seconds) * share }
    uncovered -= share
  }

  if uncovered > 0 { seen += sky.color(place, window, hour, seconds) * uncovered }
  seen
}

fn Range.outline(self, x: F32) -> F32 {
  along = x / @spacing
  @foot + @height * (summits(along, @foot) * 0.8 + summits(along * 2.7, @height) * 0.22)
}

fn Range.skyline(self, x: F32) -> F32 {
  @outline(x) + summits(x / 210, @foot) * 46 + noise(vec2(x / 34, @foot)) * 14
}

fn Range.face(self, at: Vec2, depth: F32, hour: Light, seconds: F32) -> Rgb {
  // The line between a summit's bright side and its dark one wanders as it comes down.
  x = at.x + (noise(at / 240) - 0.5) * depth * 0.7
  reach = 12 + max(depth, 0) * 0.12
  slope = clamp((@outline(x + reach) - @outline(x - reach)) / (2 * reach), -0.9, 0.9)
  face = carve(at / 420, slope)

  snow = smoothstep(-25, 25, at.y - @snow_line - face.rib * 330)
  surface = rgb(0.06, 0.085, 0.135).mix(rgb(0.85, 0.85, 0.9), snow)
  hazy = hour.on(surface, face.sunlit(hour.side) * mix(0.9, 1.7, snow)).mix(hour.haze, @haze)

  drift = billows(vec2((at.x - seconds * 9) / 900, at.y / 220))
  hazy.mix(
    hour.haze.mix(hour.mist(), 0.3),
    smoothstep(380, -380, at.y - @foot - (drift - 0.5) * 520) * 0.92,
  )
}

// A line of dark, wooded hills that stands between us and the route.
pub fn foreground(place: Vec2, window: Lens, hour: Light) -> Rgba {
  at = window.on_layer(place, 1.25)
  var inside = foothill(at.x) - at.y
  for spacing in [F32(47), 71] {
    trunk = (floor(at.x / spacing) + 0.5) * spacing
    below_tip = foothill(trunk) + spacing * (0.3 + scatter(vec2(trunk, spacing)) * 1.3) - at.y
    inside = max(inside, below_tip * mix(0.2, 0.3, fract(below_tip / 17)) - abs(at.x - trunk))
  }

  hour.on(rgb(0.01, 0.03, 0.04), 0.1).mix(hour.haze, 0.07).with_alpha(window.coverage(inside))
}

fn foothill(x: F32) -> F32 {
  noise(vec2(x / 1100, 3)) * 330 + noise(vec2(x / 300, 8)) * 70 - 1040
}
