type Pointer = mouse | thumb | finger

// A touch presses a pointer that's up, and releases one that's down.
type Step = touch(Pointer) | move(Pointer, x: u8)

test "a pointer holds the sun just while it's the only one to have been down" (steps: List<Step>) {
  var grip = Grip(), down = Set<Pointer>(), presses_since_free = 0
  for step in steps {
    match step {
      :move(pointer, x) => _ = grip.move(PointerEvent { id: Int(pointer), x: F64(x) })
      :touch(pointer) if down.has(pointer) => {
        grip.release(PointerEvent { id: Int(pointer) })
        down.swap_remove(pointer)
      }
      :touch(pointer) => {
        grip.press(PointerEvent { id: Int(pointer) })
        presses_since_free = if down.is_empty() { 1 } else { presses_since_free + 1 }
        down.add(pointer)
      }
    }

    for pointer in Pointer.all {
      expect grip.holds_sun(Int(pointer)) == (down.has(pointer) and presses_since_free == 1)
    }
  }
}
