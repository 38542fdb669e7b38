// The sky, with its high clouds, and the stars and the moon at night.
import shading { Rgb, Vec2, exp, floor, fract, noise, rgb, sin, smoothstep, vec2 }
import ./lens { Lens }
import ./light { Light }
import ./relief { billows, scatter }

pub fn color(place: Vec2, window: Lens, hour: Light, seconds: F32) -> Rgb {
  at = window.on_layer(place, 0.02)
  glow = exp(-max(at.y - 1650, 0) / (400 + smoothstep(-3500, 3500, at.x * hour.side) * 260))
  clear = hour.zenith.mix(hour.horizon, glow * glow)
  moon_at = window.on_layer(window.place(vec2(0.66, 0.13)), 0.02)
  night = stars(at, window.pixel, seconds) * (1 - glow) + moon(at - moon_at, window)
  with_clouds(clear + rgb(0.85, 0.9, 1) * (night * hour.darkness), at, hour, seconds)
}

fn stars(at: Vec2, pixel: F32, seconds: F32) -> F32 {
  spacing: F32 = 70
  cell = (at / spacing).map(floor)
  star = vec2(scatter(cell), scatter(cell + 31)) * 0.7 + 0.15
  distance = ((at / spacing).map(fract) - star).length() * spacing
  twinkle = 0.75 + 0.25 * sin(seconds * 2 + star.x * 90)
  smoothstep(pixel * 1.4, 0, distance) * scatter(cell + 57).powi(7) * twinkle * 1.5
}

fn moon(offset: Vec2, window: Lens) -> F32 {
  disk = window.coverage(62 - offset.length())
  shadow = smoothstep(64, 54, (offset - vec2(-27, 12)).length())
  disk * (1 - shadow) * 1.2 + exp(-offset.length() / 190) * 0.07
}

// A cloud is brightest on its underside, which the low sun reaches.
fn with_clouds(behind: Rgb, at: Vec2, hour: Light, seconds: F32) -> Rgb {
  blown = vec2((at.x - seconds * 14) / 1500, (at.y - at.x * 0.05) / 260)
  curled = blown + noise(blown * 2.5) * 0.22
  thickness = billows(curled)
  underside = smoothstep(-0.1, 0.14, thickness - billows(curled - vec2(0, 0.22)))
  cloud = (hour.haze * 1.2).mix(hour.horizon * 0.45 + hour.sun * 0.25, underside)
  behind.mix(cloud, smoothstep(0.5, 0.8, thickness) * 0.7)
}
