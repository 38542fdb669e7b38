// Marks that show what the cranes are thinking: who is following whom, and who needs help.
import math { tau }
import shading { Rgba, Vec2, direction, fract, rgb, smoothstep, vec2 }
import ../rules/crane { Crane }
import ./lens { Lens }
import ./pose { Pose }
import ./strokes { Stroke }

const glance = rgb(2.2, 1.5, 0.35)
const distress = rgb(2.4, 0.4, 0.1)

// A line of sight shows for this many ticks after a crane sets off along it.
const glance_ticks = 24

// `followed` is the crane that the camera is following, if any.
pub fn strokes_of(
  cranes: [Crane],
  poses: [Pose],
  followed: Size?,
  window: Lens,
  seconds: F32,
) -> List<Stroke> {
  dot = max(window.size.y / 800, window.pixel)
  var drawn = List<Stroke>()
  for id, bird in cranes {
    at = poses[id].at + vec2(0, 24) * poses[id].standing
    if bird.activity is :gliding(target) and target.goal is :climber(other) {
      strength = if id == followed { 1 } else { smoothstep(glance_ticks, 4, F32(bird.ticks)) * 0.6 }
      if strength > 0 {
        drawn.append(dotted_line(at, poses[other].at, dot, glance.with_alpha(strength)))
      }
    }

    if id == followed { drawn.append(ring(at, 72, dot, glance.with_alpha(0.8))) }
    if bird.activity is :stranded {
      pulse = fract(seconds * 0.6)
      drawn.append(ring(at, 45 + pulse * 50, dot, distress.with_alpha(smoothstep(1, 0.3, pulse))))
    }
  }

  drawn
}

fn dotted_line(from: Vec2, to: Vec2, dot: F32, color: Rgba) -> List<Stroke> {
  stride = (from - to).normalize_or_zero() * (dot * 9)
  count = ((to - from).length() / (dot * 9)).to_int_clamped(0, 400)
  List.filled_by(count, k => spot(to + stride * F32(k), dot, color))
}

fn ring(center: Vec2, radius: F32, dot: F32, color: Rgba) -> List<Stroke> {
  List.filled_by(24, k => spot(center + direction(F32(k) * tau / 24) * radius, dot, color))
}

fn spot(at: Vec2, radius: F32, color: Rgba) -> Stroke {
  Stroke(at, at + vec2(0.1, 0), radius, radius, color)
}
