import shading { vec2 }

// This shows from 900 to 1,100 across, and from 300 to 700 up.
const window = Lens { center: vec2(1000, 500), size: vec2(200, 400) }

test "each edge counts the places beyond it, and knows the nearest" {
  places = [vec2(700, 500), vec2(850, 690), vec2(1000, 500), vec2(1090, 710), vec2(950, 100)]
  expect pointing_to(places, window) == [
    Marker { edge: :left, count: 2, nearest: vec2(850, 690) },
    Marker { edge: :top, count: 1, nearest: vec2(1090, 710) },
    Marker { edge: :bottom, count: 1, nearest: vec2(950, 100) },
  ]
}

test "a place off a corner counts at the edge that it's farther beyond" {
  expect pointing_to([vec2(1150, 720)], window).map(marker => marker.edge) == [:right]
  expect pointing_to([vec2(1120, 750)], window).map(marker => marker.edge) == [:top]
}

test "every place that's out of the window counts once, at an edge that it's beyond" (
  offsets: List<(i8, i8)>,
) {
  places = offsets.map(((x, y)) => window.center + vec2(F32(x), F32(y)) * 4)
  markers = pointing_to(places, window)
  expect markers.sum(marker => marker.count)
    == places.count(place => not (900 <= place.x <= 1100 and 300 <= place.y <= 700))
  for marker in markers {
    expect match marker.edge {
      :left => marker.nearest.x < 900
      :right => marker.nearest.x > 1100
      :top => marker.nearest.y > 700
      :bottom => marker.nearest.y < 300
    }
  }
}
