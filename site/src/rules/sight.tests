import ./helpers {
  climber, cloud_at, glider, mother_lena, plain, plain_with_wall, point, target_at, wisp_at,
  young_lena,
}

const watcher = Crane { id: 0, at: point(3000, 500), activity: :flapping }

test "a crane sees a climber on either side, as far as its eyes reach" {
  expect [800, 5200].all(x => sees_climbing(watcher, climber(1, x, 500), plain(), []))
  expect not [799, 5201].any(x => sees_climbing(watcher, climber(1, x, 500), plain(), []))
  expect not sees_climbing(watcher, climber(1, 5000, 1500), plain(), [])
}

test "a ridge hides a climber until it rises into view" {
  ridge = plain_with_wall(3500, 600)
  expect not sees_climbing(watcher, climber(1, 4000, 650), ridge, [])
  expect sees_climbing(watcher, climber(1, 4000, 750), ridge, [])
}

test "only another bird that's circling upward is a clue" {
  other = climber(1, 4000, 500)
  expect not sees_climbing(watcher, Crane { ..other, activity: :flapping }, plain(), [])
  expect not sees_climbing(watcher, Crane { ..other, rise: 0 }, plain(), [])
  expect not sees_climbing(
    watcher,
    Crane { ..other, activity: :spiraling(point(4000, 0)) },
    plain(),
    [],
  )
  expect not sees_climbing(other, other, plain(), [])
}

test "a cloud hides a climber if it's across the line between them, or around either one" {
  other = climber(1, 4000, 500)
  expect not sees_climbing(watcher, other, plain(), [cloud_at(each(2700, 3000, 3500, 4000, 4300))])
  for clear in [cloud_at(3500, 200), cloud_at(3500, 800), cloud_at(4400), wisp_at(3500)] {
    expect sees_climbing(watcher, other, plain(), [clear])
  }
}

const young = climber(young_lena, 3000, 500)
const hers = target_at(6000, :slope)

fn sees_mother_at(x: Int, height: Int, ground: Land = plain(), clouds: [Cloud] = []) -> Bool {
  mothers_target(young, [glider(mother_lena, x, height, hers)], ground, clouds) == hers
}

test "a young crane sees its mother anywhere ahead, as far as it would see a climber" {
  expect sees_mother_at(3001, 100) and sees_mother_at(3001, 2000) and sees_mother_at(5200, 500)
  expect not [2800, 3000, 5201].any(x => sees_mother_at(x, 500))
  expect not sees_mother_at(5000, 1500)
}

test "ground and cloud hide a mother, and a wisp doesn't" {
  ridge = plain_with_wall(3500, 600)
  expect not sees_mother_at(4000, 650, ground: ridge) and sees_mother_at(4000, 750, ground: ridge)
  expect not sees_mother_at(4000, 500, clouds: [cloud_at(each(2700, 3500, 4300))])
  expect sees_mother_at(4000, 500, clouds: [wisp_at(3500)])
}

test "only the young watch a glider, and only their own mothers" {
  var pairs = List<(Int, Int)>()
  for id in 0..9 {
    for other in 0..9 {
      flock = [glider(other, 3200, 500, hers)]
      if mothers_target(climber(id, 3000, 500), flock, plain(), []) == hers {
        pairs.push((id, other))
      }
    }
  }

  expect pairs == [(2, 0), (5, 3), (8, 6)]
}

test "a mother shows the way only while she glides" {
  activity = each(crane.Activity.flapping, :circling, :spent, :spiraling(point(3200, 0)))
  mother = Crane { id: mother_lena, at: point(3200, 500), activity }
  expect mothers_target(young, [mother], plain(), []) is none
}
