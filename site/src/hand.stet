// Where the player has the sun, and how the arrow keys move it.
import shading { saturate, vec2 }
import ./rules/land { meter }
import ./scene/lens { Lens, in_centimeters }

// An arrow key moves the sun by this share of the window.
const stride: F32 = 0.04

// `across` runs from 0 at the window's left edge to 1 at its right. If a step was cut short, `stop`
// is the x where it ended, and the sun stays on that ground for as long as it's in view.
pub data Hand { across: F32 = 0.5, stop: Int? = none }

// The x that the sun falls on.
pub fn Hand.aim(self, window: Lens) -> Int {
  if @stop is some(x) and x_at(0, window) <= x <= x_at(1, window) { return x }
  x_at(@across, window)
}

// `strides` is 1 for a step to the right, and -1 for one to the left. A step can be far longer than
// a rescue allows for, so it ends at the first of the `stops` that it comes to.
pub fn Hand.nudged(self, strides: F32, stops: [Int], window: Lens) -> Hand {
  from = @aim(window)
  across = saturate(across_at(from, window) + strides * stride)
  to = x_at(across, window)
  passed = stops.filter(x => from < x <= to or to <= x < from)
  stop = passed.min_by(x => (x - from).abs()) else return Hand { across }
  Hand { across: across_at(stop, window), stop }
}

fn x_at(across: F32, window: Lens) -> Int { in_centimeters(window.place(vec2(across, 0)).x) }

fn across_at(x: Int, window: Lens) -> F32 { window.uv(vec2(F32(x) / meter, 0)).x }
