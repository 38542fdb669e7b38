// Draws a frame, from far to near.
import browser
import gpu
import graphics { Frame, RenderPass }
import shading { Rgb, Vec2, black, exp, transparent, vec2 }
import ../rules/migration { Migration }
import ./figure
import ./lens { Lens }
import ./light { Light }
import ./pose { Pose }
import ./ranges
import ./relief { scatter }
import ./slopes
import ./strokes { Stroke }

// All that a frame shows.
pub data Scene {
  journey: read Migration,
  poses: List<Pose>,
  window: Lens,
  hour: Light,
  seconds: F32,
}

pub fn Scene.paint(self, canvas: HTMLCanvasElement) {
  var frame = Frame.new(canvas)
  window = Lens { ..@window, pixel: @window.size.y / F32(frame.height) }
  heights = slopes.heights_of(@journey.ground)

  picture = frame.render_to_texture(frame.width, frame.height, transparent, (edit pass) => {
    pass.camera = window.projection()
    paint_mountains(edit pass, heights, window, @hour, @seconds)
    strokes.paint(edit pass, cranes(@poses, @hour, @seconds), window)
  })

  frame.render_to_screen(black, (edit pass) => pass.fill(pixel => {
    develop(pixel.sample(picture, pixel.uv).rgb(), pixel.uv, vec2(pixel.x, pixel.y))
  }))
}

fn paint_mountains(
  edit pass: RenderPass,
  heights: gpu.Buffer<F32>,
  window: Lens,
  hour: Light,
  seconds: F32,
) {
  pass.fill(pixel => {
    place = pixel.position_2d()
    depth = slopes.along(heights, place.x) - place.y
    share = window.coverage(depth)
    var color = black
    if share < 1 {
      color += ranges.color(place, window, hour, seconds) * (1 - share)
    }

    if share > 0 {
      color += slopes.color(slopes.face_at(heights, place, depth), place, depth, hour) * share
    }

    color
  })
}

fn cranes(poses: [Pose], hour: Light, seconds: F32) -> List<Stroke> {
  var drawn = List<Stroke>()
  for id, stance in poses {
    drawn.append(figure.strokes_of(stance, hour, seconds + F32(id) * 17.3))
  }

  drawn
}

// Lets bright colors fade gently to white, darkens the corners, and hides bands under a fine grain.
fn develop(color: Rgb, uv: Vec2, pixel: Vec2) -> Rgb {
  exposure = 1.4 - (uv - 0.5).length_squared() * 0.7 + (scatter(pixel) - 0.5) * 0.05
  color.map(amount => 1 - exp(-amount * exposure))
}
