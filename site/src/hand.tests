// This shows the ground from 1,000 m to 6,000 m, so a whole step is 200 m.
const window = Lens { center: vec2(3500, 0), size: vec2(5000, 2500) }

// Where each press leaves the sun, to the nearest meter.
fn pressed(strides: [F32], stops: [Int]) -> List<Int> {
  var hand = Hand {}, places = List<Int>()
  for one in strides {
    hand = hand.nudged(one, stops.map(x => x * meter), window)
    places.push((hand.aim(window) + meter / 2) / meter)
  }

  places
}

test pressed {
  [1, 1, -1], []                   => [3700, 3900, 3700]
  [1, 1, 1, 1], [3560, 3550, 3550] => [3550, 3560, 3760, 3960]
  [-1, -1, 1], [3400, 3500, 3600]  => [3400, 3200, 3400]
}

test "the sun stays on the ground where it stopped, until the camera leaves that behind" {
  stop = 3550 * meter
  hand = Hand {}.nudged(1, [stop], window)
  drifted = Lens { ..window, center: vec2(3600, 0) }
  expect hand.aim(drifted) == stop
  expect (hand.nudged(-1, [stop], drifted).aim(drifted) - 3350 * meter).abs() < meter

  far_on = Lens { ..window, center: vec2(8000, 0) }
  expect (hand.aim(far_on) - 8050 * meter).abs() < meter
}

test "in any window, a key comes to every stop in view, and then to the edge" (
  width: u16,
  stops: List<u16>,
  is_leftward: Bool,
) {
  meters = Int(width) % 28_000 + 200
  shown = Lens { center: vec2(14_400, 0), size: vec2(F32(meters), 1000) }
  places = stops.map(stop => (14_400 - meters / 2) * meter + 10 + Int(stop) * meters / 660)
  strides: F32 = if is_leftward { -1 } else { 1 }
  var hand = Hand { across: 0.5 - strides / 2 }, reached = Set<Int>()
  for _ in 0..26 + places.size {
    hand = hand.nudged(strides, places, shown)
    reached.add(hand.aim(shown))
  }

  expect places.all(x => reached.has(x)) and hand == Hand { across: 0.5 + strides / 2 }
}
