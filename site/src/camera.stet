// Chooses what's in the window. Left alone, it shows the day's whole stage.
import shading { Vec2, clamp, exp, mix, vec2 }
import ./rules/land
import ./rules/route { Stage, stage_length }
import ./scene/lens { Lens, in_meters }

// These are in meters. A narrow window can't show a whole stage without making the cranes tiny.
const stage_size = vec2(5800, 3250)
const nearest_height: F32 = 900
const farthest_height: F32 = 5000

// The skyline is drawn level from here on, as it is before 0.
const end_of_range: F32 = route.length - 2 * land.plot_width / land.meter

// What the camera is looking at, and how many meters fit from the top of the window to the bottom.
pub data Shot { center: Vec2, height: F32 }

// `aspect` is the window's width over its height. If the stage doesn't fit, the shot is of the part
// around `focus`.
pub fn overview(stage: Stage, aspect: F32, focus: F32) -> Shot {
  height = clamp(stage_size.x / aspect, stage_size.y, farthest_height)
  middle = in_meters(stage.start()).x + stage_length / 2
  slack = max(stage_size.x - height * aspect, 0) / 2
  lowest = F32(min(stage.from, stage.to))
  center = vec2(
    clamp(focus, middle - slack, middle + slack),
    mix(lowest, F32(stage.crest_height), 0.4) + 580,
  )
  Shot { center, height }
}

// A crane is shown with room ahead of it, and with some of the ground below.
pub fn close_up(bird: Vec2, aspect: F32) -> Shot {
  Shot { center: bird + vec2(200 * aspect, -130), height: 1500 }
}

// Magnifies the picture about `anchor`, and drags it by `shift`. Both are in fractions of the
// window. The camera stays over the stage, so the flock can't be lost.
pub fn Shot.moved(self, anchor: Vec2, shift: Vec2, zoom: F32, stage: Stage, aspect: F32) -> Shot {
  zoomed = Shot {
    ..self,
    height: clamp(@height / zoom, nearest_height, overview(stage, aspect, 0).height),
  }

  window = zoomed.lens(aspect)
  center = window.center + @lens(aspect).place(anchor - shift) - window.place(anchor)

  half_width = min(zoomed.height * aspect, stage_size.x) / 2
  margin = (stage_size.x - stage_length) / 2 - half_width
  low = vec2(
    in_meters(stage.start()).x - margin,
    F32(min(stage.from, stage.to)) + zoomed.height * 0.15,
  )
  high = vec2(in_meters(stage.roost()).x + margin, F32(stage.crest_height) + 600)
  Shot { ..zoomed, center: center.max(low).min(high) }
}

// Drags a place toward the middle of the window. The camera only leaves the stage for one that it
// couldn't otherwise show, such as a crane that was drawn back behind the morning's lake.
pub fn Shot.showing(self, place: Vec2, stage: Stage, aspect: F32) -> Shot {
  middle = vec2(0.5, 0.5)
  dragged = @moved(middle, middle - @lens(aspect).uv(place), 1, stage, aspect)
  reach = dragged.lens(aspect).size * 0.4
  Shot { ..dragged, center: dragged.center.max(place - reach).min(place + reach) }
}

pub fn Shot.ease_toward(edit self, wanted: Shot, seconds: F32) {
  share = 1 - exp(-seconds)
  self = Shot {
    center: @center.mix(wanted.center, share),
    height: mix(@height, wanted.height, share),
  }
}

// A wide window is shifted, or at last narrowed, so that it shows nothing beyond the range.
pub fn Shot.lens(self, aspect: F32) -> Lens {
  size = vec2(aspect, 1) * min(@height, end_of_range / aspect)
  x = max(min(@center.x, end_of_range - size.x / 2), size.x / 2)
  Lens { center: vec2(x, @center.y), size }
}
