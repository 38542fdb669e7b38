// What the pointers on the picture are doing. One alone holds the sun, and two move the camera.
import extra/gestures { Motion, Pointers }

pub type Grip { pointers: Pointers = Pointers() }

pub fn Grip.new() -> Grip { Grip {} }

pub fn Grip.press(edit self, event: PointerEvent) { @pointers.press(event) }

// Returns the camera's motion, if this is part of a pinch.
pub fn Grip.move(edit self, event: PointerEvent) -> Motion? {
  motion = try @pointers.move(event)
  if motion.pointer_count > 1 { motion } else { none }
}

pub fn Grip.release(edit self, event: PointerEvent) { @pointers.cancel(event) }

pub fn Grip.holds_sun(self, _pointer: Int) -> Bool { @pointers.count() == 1 }
