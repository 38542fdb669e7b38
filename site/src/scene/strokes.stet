// Tapered brush strokes with round ends, from which the cranes and other small things are made.
import gpu
import graphics { RenderPass }
import shading { Quad, Rgba, Vec2, mix, saturate }
import ./lens { Lens }

pub data Stroke { from: Vec2, to: Vec2, from_radius: F32, to_radius: F32, color: Rgba }

pub fn Stroke.new(from: Vec2, to: Vec2, from_radius: F32, to_radius: F32, color: Rgba) -> Stroke {
  Stroke { from, to, from_radius, to_radius, color }
}

pub fn paint(edit pass: RenderPass, all: List<Stroke>, window: Lens) {
  pass.draw_quads(
    gpu.Buffer.of(all),
    :alpha,
    stroke => Quad.stroke(
      stroke.from,
      stroke.to,
      max(stroke.from_radius, stroke.to_radius) + window.pixel,
    ),
    (pixel, stroke) => stroke.color_at(pixel.position_2d(), window),
  )
}

// A stroke that's thinner than a pixel is drawn a pixel wide and fainter, so that it doesn't
// flicker.
fn Stroke.color_at(self, place: Vec2, window: Lens) -> Rgba {
  span = @to - @from
  along = saturate((place - @from).dot(span) / (span.length_squared() + 0.001))
  radius = mix(@from_radius, @to_radius, along)
  drawn = max(radius, window.pixel / 2)
  inside = drawn - (place - @from - span * along).length()
  @color.rgb().with_alpha(@color.a * window.coverage(inside) * radius / drawn)
}
