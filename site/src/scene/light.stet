// The light at each hour. Everything in the scene is colored by it, so that it looks like one
// place.
import shading { Rgb, smoothstep, srgb }
import ../rules/migration { day_ticks, midnight, sunset }

// `sun` falls on the faces that are turned to it, and `shade` on them all. `side` goes from -1,
// when the sun is on the left, to 1. `darkness` is 0 by day and 1 at night.
pub data Light {
  zenith: Rgb,
  horizon: Rgb,
  haze: Rgb,
  sun: Rgb,
  shade: Rgb,
  side: F32,
  darkness: F32,
}

table Hour | tick: Int | zenith: u32 | horizon: u32 | haze: u32 | sun: u32 | shade: u32
    | side: F32 {
  dawn      | 0            | 0x27346e | 0xf5a58a | 0x484a80 | 0xffa480 | 0x6468a4 | -1
  morning   | 620          | 0x1f4a8c | 0xf3cdb0 | 0x3b5a8e | 0xffd6ac | 0x6c82ba | -0.9
  noon      | 1060         | 0x174a94 | 0xa9cbe2 | 0x335e8e | 0xfff0d8 | 0x6e8cbe | -0.6
  afternoon | 1400         | 0x214684 | 0xf0cf9e | 0x3f5686 | 0xffd69a | 0x6e7cb2 | 0.8
  evening   | sunset - 80  | 0x2c2c68 | 0xff9660 | 0x524074 | 0xff8858 | 0x665a9a | 1
  dusk      | sunset + 120 | 0x141a48 | 0x9a5478 | 0x2e2f60 | 0x905878 | 0x464a88 | 1
  night     | midnight     | 0x060b24 | 0x24386c | 0x16244c | 0x5a72a4 | 0x2c3a6c | 0.8
  next_dawn | day_ticks    | 0x27346e | 0xf5a58a | 0x484a80 | 0xffa480 | 0x6468a4 | -1
}

// `clock` is the time of day, in ticks since dawn.
pub fn Light.at(clock: F32) -> Light {
  from = Hour.all.last_where(hour => F32(hour.tick) <= clock) else Hour.dawn
  to = Hour.all.get(Int(from) + 1) else from
  blend = smoothstep(F32(from.tick), F32(to.tick) + 0.01, clock)
  Light {
    zenith: srgb(from.zenith).mix(srgb(to.zenith), blend),
    horizon: srgb(from.horizon).mix(srgb(to.horizon), blend),
    haze: srgb(from.haze).mix(srgb(to.haze), blend),
    sun: srgb(from.sun).mix(srgb(to.sun), blend),
    shade: srgb(from.shade).mix(srgb(to.shade), blend),
    side: shading.mix(from.side, to.side, blend),
    darkness: smoothstep(sunset, midnight - 100, clock)
      * smoothstep(day_ticks, midnight + 50, clock),
  }
}

// The color of a surface that gets this share of the sun.
pub fn Light.on(self, surface: Rgb, sunlit: F32) -> Rgb { surface * (@shade + @sun * sunlit) }

pub fn Light.mist(self) -> Rgb { @haze * 1.25 + @horizon * 0.16 }
