// The cranes' trails, which are the only picture of the air that there is. A climb leaves a pale
// coil, a glide leaves a thread, and flapping leaves a row of embers.
import gpu
import graphics { RenderPass }
import shading { Quad, Rgb, Vec2, abs, exp, mix, rgb, saturate, smoothstep, vec2 }
import ../rules/crane { Crane }
import ../rules/migration { ticks_per_second }
import ./lens { Lens }

const lasting_seconds = 30

pub const coil = rgb(1.7, 1.45, 1.05)
pub const thread = rgb(0.85, 1.15, 1.5)
pub const ember = rgb(2.2, 0.36, 0.09)

// The piece of a trail that was flown in the tick that began at `seconds`.
pub data Mark { from: Vec2, to: Vec2, seconds: F32, color: Rgb, strength: F32 }

// The marks are kept in batches, by the second that they were made in. Only the newest batch ever
// changes, so the others are sent to the GPU just once.
pub type Trails { pub readonly batches: Map<Int, List<Mark>> = Map() }

pub fn Trails.new() -> Trails { Trails {} }

pub fn Trails.extend(edit self, bird: Crane, from: Vec2, to: Vec2, seconds: F32) {
  (color, strength) = ink(bird) else return
  @batches.get_or_insert(seconds.to_int_clamped(), [])
    .push(Mark { from, to, seconds, color, strength })
}

pub fn Trails.forget_faded(edit self, now: F32) {
  @batches.retain((second, _) => F32(second + 1 + lasting_seconds) > now)
}

// A faster climb leaves a brighter coil. Most cranes leave faint trails, since a column in which
// they were all bold would be a solid tube.
fn ink(bird: Crane) -> (Rgb, F32)? {
  boldness: F32 = if bird.id % 6 == 0 { 1 } else { 0.24 }
  match bird.activity {
    :circling => (coil, mix(0.12, 0.85, saturate(F32(bird.rise) / 320)) * boldness)
    :gliding(_) | :spiraling(_) | :spent => (thread, 0.16 + 0.36 * boldness)
    :flapping => if bird.fat % 3 == 0 { (ember, 0.62) } else { none }
    :waiting(_) | :stranded | :roosting | :left_behind => none
  }
}

// The GPU's copy of each batch.
pub type Copies = Map<Int, gpu.Buffer<Mark>>

pub fn Trails.update_copies(self, edit copies: Copies) {
  copies.retain((second, _) => @batches.has(second))
  for second, marks in @batches {
    if copies.get(second)?.size != marks.size { copies[second] = gpu.Buffer.of(marks) }
  }
}

pub fn paint(edit pass: RenderPass, copies: Copies, window: Lens, now: F32) {
  radius = max(window.size.y / 1900, window.pixel / 2)
  for _, marks in copies {
    pass.draw_quads(
      marks,
      :alpha,
      mark => mark.quad(radius + window.pixel, now),
      (pixel, mark) => {
        off_center = abs(pixel.uv.y * 2 - 1) * (radius + window.pixel)
        mark.color.with_alpha(mark.opacity(now) * window.coverage(radius - off_center))
      },
    )
  }
}

// The newest mark stops at the crane, and older ones drift a little with the wind. They have square
// ends, so that they don't overlap and make beads.
fn Mark.quad(self, radius: F32, now: F32) -> Quad {
  age = now - @seconds
  half = (@to - @from) * (saturate(age * ticks_per_second) / 2)
  down = half.normalize_or_zero().perpendicular() * radius
  Quad { center: @from + half + vec2(age * 1.2, 0), across: half, down }
}

fn Mark.opacity(self, now: F32) -> F32 {
  age = max(now - @seconds, 0)
  saturate(@strength * (smoothstep(lasting_seconds, 0, age) * 0.8 + exp(-age) * 0.7))
}
