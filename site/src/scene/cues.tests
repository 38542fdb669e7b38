import ../rules/helpers { climber, glider, point, target_at }

fn cues_for(bird: Crane, followed: Size? = none) -> List<Stroke> {
  cranes = [bird, climber(1, 9000, 500), climber(2, 2000, 500)]
  strokes_of(
    cranes,
    cranes.map(Pose.of),
    followed,
    Lens { center: vec2(0, 0), size: vec2(800, 800) },
    0,
  )
}

test "a line of sight leads to the bird that was seen, and soon fades unless the crane is followed" {
  bird = glider(0, 1000, 500, target_at(2000, :climber(2)))
  line = cues_for(bird)
  expect line[0].from.x == 2000 and 1000 < line[line.size - 1].from.x < 1030
  expect cues_for(Crane { ..bird, ticks: glance_ticks }).is_empty()
  expect cues_for(Crane { ..bird, ticks: glance_ticks }, followed: 0).size > line.size
}

test "a stranded crane is ringed, until it's left behind" {
  bird = Crane { id: 0, at: point(1000, 0), activity: :stranded }
  expect cues_for(bird).count(stroke => (stroke.from.x - 1000).abs() < 50) == 24
  expect cues_for(Crane { ..bird, activity: :left_behind }).is_empty()
}
