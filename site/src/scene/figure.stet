// Paints a crane in a few dozen strokes: white, with black wing tips and a red face. It's drawn far
// larger than life, so that it can be seen against a mountain.
import shading { Rgb, Vec2, Vec3, direction, mix, noise, rgb, sin, smoothstep, vec2, vec3 }
import ./light { Light }
import ./pose { Pose }
import ./strokes { Stroke }

// Everything below is measured in wings, and a wing is this many meters long.
const wing_length: F32 = 58

const plumage = rgb(1, 0.98, 0.95)
const trailing_edge = rgb(0.22, 0.25, 0.33)
const wing_tip = rgb(0.006, 0.006, 0.012)
const bare_skin = rgb(0.6, 0.04, 0.025)
const leg = rgb(0.2, 0.07, 0.06)

// A point on a crane has x toward its bill, y toward its left wing and z toward its back.
type Figure { stance: Pose, glow: Rgb, drawn: List<Stroke> = [] }

// `seconds` should differ from crane to crane, or they'd all move in step.
pub fn strokes_of(stance: Pose, hour: Light, seconds: F32) -> List<Stroke> {
  var figure = Figure {
    stance,
    glow: hour.shade * 2 + hour.sun * 0.9 + mix(1, 0.25, hour.darkness),
  }

  far_side: F32 = if shading.cos(stance.yaw) > 0 { 1 } else { -1 }
  figure.add_wing(far_side, seconds)
  figure.add_legs()
  figure.add_body(seconds)
  figure.add_wing(-far_side, seconds)
  figure.drawn
}

fn Figure.project(self, point: Vec3) -> Vec2 {
  banked = vec2(point.y, point.z).rotate(direction(-@stance.bank))
  pitched = vec2(point.x, banked.y).rotate(direction(@stance.pitch))
  turned = vec2(pitched.x, banked.x).rotate(direction(@stance.yaw))

  // Seen level from the side, a glider's wings would vanish, so each crane is shown from above.
  seen = vec2(turned.x - turned.y * 0.12, pitched.y + turned.y * 0.68 + @stance.standing * 0.5)
  @stance.at + seen * @size()
}

fn Figure.size(self) -> F32 { wing_length * mix(1, 0.8, @stance.standing) }

fn Figure.add(edit self, from: Vec3, to: Vec3, from_radius: F32, to_radius: F32, color: Rgb) {
  lit = (color * @glow).opaque()
  @drawn.push(Stroke(@project(from), @project(to), from_radius * @size(), to_radius * @size(), lit))
}

// Where a part is, given its places in flight and on the ground.
fn Figure.posed(self, flying: Vec3, standing: Vec3) -> Vec3 {
  flying.mix(standing, @stance.standing)
}

fn Figure.add_legs(edit self) {
  for side in [F32(-1), 1] {
    foot = @posed(vec3(-0.74, side * 0.02, -0.04), vec3(side * 0.05 - 0.04, 0, -0.5))
    @add(vec3(-0.06, 0, -0.03), foot, 0.014, 0.011, leg)
  }
}

// A standing crane dips its head to feed now and then.
fn Figure.add_body(edit self, seconds: F32) {
  feeding = smoothstep(0.62, 0.72, noise(vec2(seconds * 0.35, 0.5)))
  breast = @posed(vec3(0.1, 0, 0), vec3(0.06, 0, 0.05))
  tail = @posed(vec3(-0.36, 0, 0), vec3(-0.3, 0, -0.12))
  throat = @posed(vec3(0.32, 0, 0), vec3(0.21, 0, mix(0.2, 0.06, feeding)))
  head = @posed(vec3(0.6, 0, 0.01), vec3(0.18, 0, 0.5).mix(vec3(0.4, 0, -0.24), feeding))
  bill = @posed(vec3(0.17, 0, -0.01), vec3(0.17, 0, -0.04).mix(vec3(0.04, 0, -0.17), feeding))

  @add(tail, breast, 0.035, mix(0.085, 0.125, @stance.standing), plumage)
  @add(breast, throat, 0.075, 0.035, plumage)
  @add(throat, head, 0.033, 0.028, plumage)
  @add(head, head + bill, 0.02, 0.005, leg)
  @add(head + bill * 0.1, head + bill * 0.35, 0.033, 0.02, bare_skin)
}

// The hand lags behind the arm in each beat. On the ground, the wing folds away into the body.
fn Figure.add_wing(edit self, side: F32, seconds: F32) {
  spread = 1 - @stance.standing
  if spread < 0.05 { return }

  beat = seconds * 13
  arm = direction(0.14 + sin(beat) * 0.8 * @stance.effort + sin(seconds * 1.7) * 0.04)
  hand = direction(sin(beat - 0.9) * 1.05 * @stance.effort)
  shoulder = vec3(0.07, 0, 0.02)
  wrist = shoulder + vec3(0.08, side * arm.x * 0.44, arm.y * 0.44) * spread
  outward = vec3(-0.12, side * hand.x, hand.y) * spread
  back = vec3(-spread, 0, 0)

  for k in 0..5 {
    share = F32(k) / 4
    root = wrist + outward * mix(0.1, 0.28, share)
    @add(root, root + back.mix(outward, mix(0.3, 1, share)) * 0.33, 0.04, 0.018, wing_tip)
  }

  for k in 1..=5 {
    root = shoulder.mix(wrist, F32(k) / 5)
    @add(root, root + back * 0.23, 0.05, 0.045, trailing_edge)
    @add(root, root + back * 0.15, 0.055, 0.05, plumage)
  }

  @add(wrist + back * 0.05, wrist + outward * 0.3, 0.095, 0.04, plumage)
}
