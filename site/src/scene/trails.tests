import ../rules/helpers { climber, glide_to }

test "a coil is brighter where the climb is faster, and a standing crane leaves nothing" {
  (slow, fast) = (ink(climber(0, 0, 0, rise: 50)), ink(climber(0, 0, 0, rise: 300)))
  expect slow is some((_, dim)) and fast is some((_, bright)) and dim < bright
  expect ink(Crane { ..climber(0, 0, 0), activity: :roosting }) is none
}

test "a mark is kept until it has faded, and the GPU's copy keeps up" {
  var all = Trails(), copies = Copies()
  for seconds in [F32(0.9), 1.1, 1.2] {
    all.extend(climber(0, 0, 0), vec2(0, 0), vec2(9, 0), seconds)
    all.update_copies(edit copies)
  }

  all.forget_faded(30.9)
  expect all.batches.get(0) is some([mark]) and mark.opacity(30.9) < 0.001
  expect copies.map((second, marks) => (second, marks.size)) == [(0, 1), (1, 2)]

  all.forget_faded(31)
  all.update_copies(edit copies)
  expect copies.keys() == [1]
}

test "a spiral leaves a glide's thread, since a coil would mean lift" {
  bird = climber(0, 0, 0)
  gliding = Crane { ..bird, activity: glide_to(0, :roost) }
  expect ink(Crane { ..bird, activity: :spiraling(bird.at) }) == ink(gliding)
}
