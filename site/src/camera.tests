fn shows(shot: Shot, aspect: F32, place: Vec2) -> Bool {
  uv = shot.lens(aspect).uv(place)
  0.05 < uv.x < 0.95 and 0.05 < uv.y < 0.95
}

test "a wide window shows both lakes, and the air over the crest" (stage: Stage) {
  aspect = F32(each(1.3, 1.78, 2.4))
  shot = overview(stage, aspect, 0)
  over_crest = vec2(in_meters(stage.start()).x + F32(stage.crest_at), F32(stage.crest + 800))
  expect [in_meters(stage.start()), in_meters(stage.roost()), over_crest].all(
    place => shows(shot, aspect, place)
  )
}

test "a phone shows the part of the stage where the flock is" (stage: Stage) {
  for lake in [in_meters(stage.start()), in_meters(stage.roost())] {
    expect shows(overview(stage, 0.46, lake.x), 0.46, lake)
  }
}
