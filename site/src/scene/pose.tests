import ../rules/helpers { climber }

test "a crane that completes a circle keeps turning the same way" {
  last = Pose.of(Crane { ..climber(0, 1000, 500), heading: ticks_per_turn - 1 })
  expect last.yaw < last.blend(Pose.of(climber(0, 1000, 500)), 0.5).yaw < tau
}

test "a landing crane is drawn in its place at once, and folds its wings gradually" {
  landed = Crane { ..climber(0, 1200, 300), activity: :roosting }
  stance = Pose.of(climber(0, 1000, 500)).following(landed)
  expect stance.at.x == 1200 and 230 < stance.at.y < 300
  expect 0 < stance.standing < 0.5
}

test "a spiral is drawn down to the place on the water, where the crane finishes its turn" {
  landed = Crane { ..climber(0, 1000, 500), activity: :roosting }
  var stance = Pose.of(Crane { ..landed, activity: :spiraling(landed.at), heading: 22 })
  expect stance.at == Pose.of(landed).at and stance.bank > 0
  expect stance.yaw < stance.following(landed).yaw < stance.yaw + 0.5
  for _ in 0..15 { stance = stance.following(landed) }
  expect stance.yaw == 0
}
