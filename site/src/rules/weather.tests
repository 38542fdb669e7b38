import ./players { evening }

test "gaps only open over the climb, and are weaker than the player's sun" (
  stage: Stage,
  tick: u16,
  seed: u16,
) {
  for patch in gaps(stage, tick, seed) {
    expect route.lake_radius < (patch.x - stage.start().x) / meter < stage.crest_at
    expect 0 < patch.strength < 100
  }
}

test "a gap stays put while it's open, and next opens somewhere else" {
  first = gap(0, :first, 100, 1)
  expect gap(0, :first, 200, 1) == first
  expect gap(0, :first, open_ticks, 1).strength == 0
  expect gap(0, :first, cycle_ticks + 100, 1).x != first.x
}

test "the days have 0, 1, 2, 2 and 3 clouds, which are over the stage and clear of the ground" (
  stage: Stage,
  seed: u16,
) {
  ground = route.survey(seed)
  for tick in 0..evening by 10 {
    clouds = drifting(stage, tick, seed, ground)
    expect clouds.size == [0, 1, 2, 2, 3][Int(stage)]
    for one in clouds {
      expect stage.start().x <= one.at.x <= stage.roost().x

      // It's lower than the top of a stair, and its base clears even a sharp summit by 50 m.
      expect ground.clearance(one.at) < 1100 * meter
      for x in one.at.x - cloud.half_width..=one.at.x + cloud.half_width by land.plot_width {
        expect one.at.height - cloud.half_height > ground.ground(x) + 50 * meter
      }
    }
  }
}

test "a cloud drifts 20 m a second and changes gradually, and only moves on once it has faded" {
  (stage, ground) = (each(Stage.second, Stage.fifth), route.survey(1))
  expect drifting(stage, 0, 1, ground).all(one => one.density == 0)
  var fresh = 0
  for tick in 0..evening {
    later = drifting(stage, tick + 1, 1, ground)
    for k, one in drifting(stage, tick, 1, ground) {
      expect (later[k].density - one.density).abs() <= 2
      if later[k].density == 0 {
        fresh += 1
        continue
      }

      expect 19 * meter < (later[k].at.x - one.at.x) * 15 < 21 * meter
      expect (later[k].at.height - one.at.height).abs() < 2 * meter
    }
  }

  expect fresh >= cloud_count(stage)
}

test "the seed places the clouds" {
  ground = route.survey(1)
  expect drifting(:fourth, 300, 1, ground) != drifting(:fourth, 300, 2, ground)
}
