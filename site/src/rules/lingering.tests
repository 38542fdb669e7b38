import ./helpers { cloud_at, plain }

// Holds the sun this many meters along a plain, or lets it go.
fn Lingering.hold(edit self, x: Int?, ticks: Int, is_rescue: Bool = false, others: [Cloud] = []) {
  ground = plain()
  for _ in 0..ticks {
    @tick(x.map(it => it * meter), is_rescue, ground, @clouds(ground) + others)
  }
}

// How many wisps there are, and how many real clouds.
fn Lingering.sky(self) -> (Int, Int) {
  clouds = @clouds(plain())
  (clouds.count(one => one.is_wisp()), clouds.count(one => not one.is_wisp()))
}

test "a wisp gathers after three seconds, and at six is a cloud that shades the spot for twenty" {
  var lingering = Lingering(plain())
  for tick in 1..=420 {
    lingering.hold(if tick <= 390 { 2000 } else { none }, 1)
    is_cloud = 90 <= tick < 390
    expect is_shaded(2000 * meter, lingering.clouds(plain())) == is_cloud
    expect lingering.sky()
      == (if 45 < tick < 90 or 390 <= tick < 402 { 1 } else { 0 }, Int(is_cloud))
  }
}

test "a raised cloud drifts slowly downwind" {
  var lingering = Lingering(plain())
  lingering.hold(2000, 90)
  expect lingering.clouds(plain()).map(one => one.at) == [helpers.point(2000, 600)]
  lingering.hold(none, 150)
  expect lingering.clouds(plain())[0].at.x / meter == 2040
}

test "the count runs down as fast as it ran up, while the sun is let go or elsewhere" {
  var lingering = Lingering(plain())
  lingering.hold(2000, 75)
  lingering.hold(each(none, some(2300)), 15)
  lingering.hold(2000, 29)
  expect lingering.sky() == (1, 0)
  lingering.hold(2000, 1)
  expect lingering.sky() == (0, 1)
}

test "a hand that wavers by 140 m is on the same ground, and one that wavers by more isn't" {
  (waver, clouds) = each((140, 1), (141, 0))
  var lingering = Lingering(plain())
  for turn in 0..9 { lingering.hold(2000 + waver * (turn % 2 * 2 - 1), 10) }
  expect lingering.sky() == (0, clouds)
}

test "time spent on a rescue leaves the count as it was" {
  var lingering = Lingering(plain())
  lingering.hold(2000, 30)
  lingering.hold(2000, 300, is_rescue: true)
  expect lingering.sky() == (0, 0)
  lingering.hold(2000, 60)
  expect lingering.sky() == (0, 1)
}

test "sun on shaded ground raises nothing" {
  var lingering = Lingering(plain())
  lingering.hold(2000, 300, others: [cloud_at(2000)])
  expect lingering.sky() == (0, 0)
}

type Offset = Int where -300 <= it <= 300
type Short = Int where 0 <= it <= 100
data Touch { offset: Offset?, ticks: Short }

test "however the sun wanders, a new cloud shades the spot that it's on" (touches: List<Touch>) {
  var lingering = Lingering(plain())
  for touch in touches {
    aim = touch.offset.map(offset => 2000 + offset)
    for _ in 0..touch.ticks {
      lingering.hold(aim, 1)
      if lingering.raised.any(one => one.age == 0) {
        expect aim is some(x) and is_shaded(x * meter, lingering.clouds(plain()))
      }
    }
  }
}
