// How many cranes arrive, for players of more and less skill.
import ./land { meter }
import ./migration { Migration }
import ./players { helpful_aim, played, random_aim }

fn mean_arrivals(aim: fn(Migration) -> Int?) -> F64 {
  var total = 0
  for seed in 1..=20 {
    journey = played(seed, aim)
    expect journey.is_over()
    total += journey.census().roosting
  }

  F64(total) / 20.0
}

test "with no sun, each seed's journey has its own arrivals and cost" {
  set_time_limit(120s)
  (seed, arrivals, grams) = each((1, 7, 40_426), (2, 8, 40_468), (3, 12, 42_808), (4, 5, 41_522))
  journey = played(seed, _ => none)
  expect journey.is_over() and journey.census().roosting == arrivals and journey.burned == grams
}

test "left alone, some of the flock gets through, and with help nearly all of it does" {
  set_time_limit(120s)
  seed = each(2, 3, 4)
  (alone, helped) = (played(seed, _ => none), played(seed, journey => helpful_aim(journey)))
  expect alone.is_over() and helped.is_over()
  expect 0 < alone.census().roosting < 30
  expect helped.census().roosting > 44
}

test "skill shows: left alone, at least 5 cranes arrive" {
  set_time_limit(10m)
  expect mean_arrivals(_ => none) >= 5.0
}

test "skill shows: with the sun held still, at most 25 arrive" {
  set_time_limit(10m)
  along = each(560, 1500)
  expect mean_arrivals(journey => journey.stage.start().x + along * meter) <= 25.0
}

test "skill shows: with the sun moved at random, at most 40 arrive" {
  set_time_limit(10m)
  expect mean_arrivals(journey => random_aim(journey)) <= 40.0
}

test "skill shows: with three stairs kept in turn, at least 46 arrive" {
  set_time_limit(10m)
  expect mean_arrivals(journey => helpful_aim(journey)) >= 46.0
}
