import ./helpers { cloud_at, point, wisp_at }

test "a cloud is 700 m wide and 280 m deep, and nothing is ever inside a wisp" {
  clouds = [cloud_at(2000)]
  expect [point(1650, 360), point(2350, 640)].all(at => is_in_cloud(at, clouds))
  for at in [point(1649, 500), point(2351, 500), point(2000, 359), point(2000, 641)] {
    expect not is_in_cloud(at, clouds)
  }

  expect not is_in_cloud(point(2000, 500), [wisp_at(2000)])
}

// Walks the line in steps of a few meters, and looks at each place. The cloud is at (0, 0).
fn comes_within(margin: Int, a: Point, b: Point) -> Bool {
  List.filled_by(1001, step => step).any(step => {
    (a.x + (b.x - a.x) * step / 1000).abs() <= (350 + margin) * meter
      and (a.height + (b.height - a.height) * step / 1000).abs() <= (140 + margin) * meter
  })
}

test "a line is blocked just where a walk along it would meet the cloud" {
  places = [-900, -400, -100, 330, 700].flat_map(x => [-500, -130, 160, 300].map(y => point(x, y)))
  for a in places {
    for b in places {
      is_blocked = is_cloud_between(a, b, [cloud_at(0, 0)])
      expect if is_blocked { comes_within(2, a, b) } else { not comes_within(-1, a, b) }
    }
  }
}
