import ../rules/helpers { climber }

test "a coil is brighter where the climb is faster, and a standing crane leaves nothing" {
  (slow, fast) = (ink(climber(0, 0, 0, rise: 50)), ink(climber(0, 0, 0, rise: 300)))
  expect slow is some((_, dim)) and fast is some((_, bright)) and dim < bright
  expect ink(Crane { ..climber(0, 0, 0), activity: :roosting }) is none
}

test "the list stops growing, and only loses marks that have faded away" {
  var all = Trails(), now: F32 = 0
  for tick in 0..1000 {
    now = F32(tick) / ticks_per_second
    for id in 0..flock_size { all.extend(climber(id, 0, 0), vec2(0, 0), vec2(9, 0), now) }
  }

  expect all.marks.size == most_marks
  expect all.marks.count(mark => mark.seconds == now) == flock_size
  expect all.marks[all.oldest].opacity(now) < 0.001
}
