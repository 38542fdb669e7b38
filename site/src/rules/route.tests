test "every stage runs from a lake, over its crest, to the next stage's lake" (seed: u16) {
  range = survey(seed)
  expect range.plots.size * plot_width == length * meter
  for stage in Stage.all {
    for lake in [stage.start(), stage.roost()] {
      expect range.cover(lake.x) == :water and range.clearance(lake) == 0
    }

    height = range.ground(stage.start().x + stage.crest_at * meter) / meter
    expect (height - stage.crest_height).abs() < 80
    if stage.next() is some(next) { expect next.start() == stage.roost() }
  }
}

test "past the crest, the highest ground of the stage is behind" (stage: Stage, seed: u32) {
  range = survey(seed)
  crest_x = stage.crest_x(range)
  for x in crest_x..stage.roost().x by 10 * meter {
    expect range.ground(x) <= range.ground(crest_x)
  }
}

test "the first slopes are wooded, and the White Wall has rock below its snow" {
  range = survey(1)
  expect range.cover(Stage.first.start().x + 600 * meter) == :forest
  expect range.cover(Stage.fourth.start().x + 900 * meter) == :rock
  expect range.cover(Stage.fourth.start().x + 3300 * meter) == :snow
}

expect survey(1) != survey(2)

test "the only water is in the lakes, which are level from shore to shore" (seed: u16) {
  lakes = [Stage.first.start()] + Stage.all.map(stage => stage.roost())
  for k, plot in survey(seed).plots {
    lake = lakes.first_where(it => -lake_radius <= (k * plot_width - it.x) / meter < lake_radius)
    expect lake?.height == if plot.cover is :water { plot.height } else { none }
  }
}

// The last chance is only proved for such ground.
test "no range has a cliff too steep for a rescue" (seed: u32) {
  ground = survey(seed)
  for x in 0..ground.length() by plot_width { expect ground.has_footing(x) }
}
