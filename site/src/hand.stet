// Where the player has the sun, and how the arrow keys move it.
import shading { saturate, vec2 }
import ./scene/lens { Lens, in_centimeters }

// An arrow key moves the sun by this share of the window.
const stride: F32 = 0.04

// `across` runs from 0 at the window's left edge to 1 at its right.
pub data Hand { across: F32 = 0.5 }

// The x that the sun falls on.
pub fn Hand.aim(self, window: Lens) -> Int { in_centimeters(window.place(vec2(@across, 0)).x) }

// `strides` is 1 for a step to the right, and -1 for one to the left.
pub fn Hand.nudged(self, strides: F32) -> Hand {
  Hand { across: saturate(@across + strides * stride) }
}
