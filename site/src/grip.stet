// What the pointers on the picture are doing. One alone holds the sun, and two move the camera.
import extra/gestures { Motion, Pointers }

// `holder` is the id of the pointer that has the sun. Two fingers never lift together, so the one
// that's left from a pinch doesn't get it back.
pub type Grip { pointers: Pointers = Pointers(), holder: Int? = none }

pub fn Grip.new() -> Grip { Grip {} }

pub fn Grip.press(edit self, event: PointerEvent) {
  @pointers.press(event)
  @holder = if @pointers.count() == 1 { event.id } else { none }
}

// Returns the camera's motion, if this is part of a pinch.
pub fn Grip.move(edit self, event: PointerEvent) -> Motion? {
  motion = try @pointers.move(event)
  if motion.pointer_count > 1 { motion } else { none }
}

pub fn Grip.release(edit self, event: PointerEvent) {
  @pointers.cancel(event)
  if @holds_sun(event.id) { @holder = none }
}

pub fn Grip.holds_sun(self, pointer: Int) -> Bool { @holder == pointer }
