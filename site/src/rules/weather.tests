test "gaps only open over the climb, and are weaker than the player's sun" (
  stage: Stage,
  tick: u16,
  seed: u16,
) {
  for patch in gaps(stage, tick, seed) {
    expect route.lake_radius < (patch.x - stage.start().x) / meter < stage.crest_at
    expect 0 < patch.strength < 100
  }
}

test "a gap stays put while it's open, and next opens somewhere else" {
  first = gap(0, :first, 100, 1)
  expect gap(0, :first, 200, 1) == first
  expect gap(0, :first, open_ticks, 1).strength == 0
  expect gap(0, :first, cycle_ticks + 100, 1).x != first.x
}
