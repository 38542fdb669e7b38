// Draws a frame, from far to near. Nothing is kept on the GPU between frames, so losing it loses
// nothing.
import browser
import gpu
import graphics { Frame, RenderPass, Texture }
import shading { Rgb, Vec2, black, exp, transparent, vec2 }
import ../rules/migration { Migration }
import ./figure
import ./lens { Lens }
import ./light { Light }
import ./pose { Pose }
import ./ranges
import ./relief { scatter }
import ./slopes
import ./strokes { Stroke }
import ./sunlight { Beam }
import ./trails { Trails }

// All that a frame shows.
pub data Scene {
  journey: read Migration,
  poses: List<Pose>,
  trails: read Trails,
  beams: List<Beam>,
  window: Lens,
  hour: Light,
  seconds: F32,
}

pub fn Scene.paint(self, canvas: HTMLCanvasElement) {
  var frame = Frame.new(canvas)
  window = Lens { ..@window, pixel: @window.size.y / F32(frame.height) }
  beams = gpu.Buffer.of(@beams)

  picture = frame.render_to_texture(frame.width, frame.height, transparent, (edit pass) => {
    pass.camera = window.projection()
    @paint_mountains(edit pass, beams, window)
    sunlight.paint_shafts(edit pass, beams, @hour, @seconds)
    @trails.paint(edit pass, window, @seconds)
    strokes.paint(edit pass, @cranes(), window)
  })

  frame.render_to_screen(black, (edit pass) => pass.fill(pixel => {
    develop(pixel.sample(picture, pixel.uv).rgb(), pixel.uv, vec2(pixel.x, pixel.y))
  }))
}

fn Scene.paint_mountains(self, edit pass: RenderPass, beams: gpu.Buffer<Beam>, window: Lens) {
  (hour, seconds) = (@hour, @seconds)
  (heights, warmth) = (slopes.heights_of(@journey.ground), sunlight.warmth_of(@journey.above))
  pass.fill(pixel => {
    place = pixel.position_2d()
    depth = slopes.along(heights, place.x) - place.y
    share = window.coverage(depth)
    var color = black
    if share < 1 {
      color += ranges.color(place, window, hour, seconds) * (1 - share)
    }

    if share > 0 {
      face = slopes.face_at(heights, place, depth)
      lit = slopes.color(face, place, depth, hour, sunlight.on_slope(beams, place, depth))
      color += (lit + sunlight.glow(slopes.along(warmth, place.x), place, depth, seconds)) * share
    }

    color
  })
}

fn Scene.cranes(self) -> List<Stroke> {
  var drawn = List<Stroke>()
  for id, stance in @poses {
    drawn.append(figure.strokes_of(stance, @hour, @seconds + F32(id) * 17.3))
  }

  drawn
}

// Lets bright colors fade gently to white, darkens the corners, and hides bands under a fine grain.
fn develop(color: Rgb, uv: Vec2, pixel: Vec2) -> Rgb {
  exposure = 1.4 - (uv - 0.5).length_squared() * 0.7 + (scatter(pixel) - 0.5) * 0.05
  color.map(amount => 1 - exp(-amount * exposure))
}
