import ./helpers { climber, cloud_at, plain, plain_with_wall, point, wisp_at }

const watcher = Crane { id: 0, at: point(3000, 500), activity: :flapping }

test "a crane sees a climber on either side, as far as its eyes reach" {
  expect [800, 5200].all(x => sees_climbing(watcher, climber(1, x, 500), plain(), []))
  expect not [799, 5201].any(x => sees_climbing(watcher, climber(1, x, 500), plain(), []))
  expect not sees_climbing(watcher, climber(1, 5000, 1500), plain(), [])
}

test "a ridge hides a climber until it rises into view" {
  ridge = plain_with_wall(3500, 600)
  expect not sees_climbing(watcher, climber(1, 4000, 650), ridge, [])
  expect sees_climbing(watcher, climber(1, 4000, 750), ridge, [])
}

test "only another bird that's circling upward is a clue" {
  other = climber(1, 4000, 500)
  expect not sees_climbing(watcher, Crane { ..other, activity: :flapping }, plain(), [])
  expect not sees_climbing(watcher, Crane { ..other, rise: 0 }, plain(), [])
  expect not sees_climbing(
    watcher,
    Crane { ..other, activity: :spiraling(point(4000, 0)) },
    plain(),
    [],
  )
  expect not sees_climbing(other, other, plain(), [])
}

test "a cloud hides a climber if it's across the line between them, or around either one" {
  other = climber(1, 4000, 500)
  expect not sees_climbing(watcher, other, plain(), [cloud_at(each(2700, 3000, 3500, 4000, 4300))])
  for clear in [cloud_at(3500, 200), cloud_at(3500, 800), cloud_at(4400), wisp_at(3500)] {
    expect sees_climbing(watcher, other, plain(), [clear])
  }
}
