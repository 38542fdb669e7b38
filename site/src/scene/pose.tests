import ../rules/helpers { climber }

test "a crane that completes a circle keeps turning the same way" {
  last = Pose.of(Crane { ..climber(0, 1000, 500), heading: ticks_per_turn - 1 })
  expect last.yaw < last.blend(Pose.of(climber(0, 1000, 500)), 0.5).yaw < tau
}

test "a landing crane is drawn in its place at once, and folds its wings gradually" {
  landed = Crane { ..climber(0, 1200, 300), activity: :roosting }
  stance = Pose.of(climber(0, 1000, 500)).following(landed)
  expect stance.at.x == 1200 and 230 < stance.at.y < 300
  expect 0 < stance.standing < 0.5
}
