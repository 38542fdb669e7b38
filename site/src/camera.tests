import ./rules/route
import ./scene/lens { in_centimeters }
import ./scene/slopes

fn shows(shot: Shot, aspect: F32, place: Vec2) -> Bool {
  uv = shot.lens(aspect).uv(place)
  0.05 < uv.x < 0.95 and 0.05 < uv.y < 0.95
}

test "a wide window shows both lakes, and the air over the crest" (stage: Stage) {
  aspect = F32(each(1.3, 1.78, 2.4))
  shot = overview(stage, aspect, 0)
  over_crest = vec2(in_meters(stage.start()).x + F32(stage.crest_at), F32(stage.crest_height + 800))
  expect [in_meters(stage.start()), in_meters(stage.roost()), over_crest].all(
    place => shows(shot, aspect, place)
  )
}

test "a phone shows the part of the stage where the flock is" (stage: Stage) {
  for lake in [in_meters(stage.start()), in_meters(stage.roost())] {
    expect shows(overview(stage, 0.46, lake.x), 0.46, lake)
  }
}

test "zooming keeps the place under the pointer where it is, and dragging carries it along" {
  (before, anchor) = (overview(:second, 1.6, 0), vec2(0.3, 0.6))
  after = before.moved(anchor + 0.1, vec2(0.1, 0.1), 2, :second, 1.6)
  expect after.height == before.height / 2
  expect (after.lens(1.6).place(anchor + 0.1) - before.lens(1.6).place(anchor)).length() < 0.1
}

test "however narrow the window, it can be dragged to either lake" (stage: Stage, width: u8) {
  aspect = F32(width) / 100 + 0.3
  (lake, shift) = each((stage.start(), vec2(0.1, 0)), (stage.roost(), vec2(-0.1, 0)))
  var shot = overview(stage, aspect, 0)
  for _ in 0..50 { shot = shot.moved(vec2(0.5, 0.5), shift, 1, stage, aspect) }
  expect shows(shot, aspect, in_meters(lake))
}

test "the camera can't be dragged away from the stage" (stage: Stage, x: i8, y: i8, zoom: u8) {
  shot = overview(stage, 1.6, 0)
    .moved(vec2(0.5, 0.5), vec2(F32(x), F32(y)), F32(zoom) / 20 + 0.01, stage, 1.6)
  expect in_meters(stage.start()).x <= shot.center.x <= in_meters(stage.roost()).x
  expect F32(min(stage.from, stage.to)) < shot.center.y <= F32(stage.crest_height + 600)
  expect 900 <= shot.height <= 3625
}

// This reads the skyline as the shader does, every 40 m from one edge of the window to the other.
fn is_level_only_at_lakes(window: Lens) -> Bool {
  ground = route.survey(1)
  heights = slopes.heights_of(ground)
  left = window.place(vec2(0, 0)).x
  for step in 0..(window.size.x / 40).to_int_clamped() {
    x = left + F32(step) * 40
    is_level = [x + 20, x + 40].all(on => slopes.along(heights, on) == slopes.along(heights, x))
    if is_level and ground.cover(in_centimeters(x + 20)) is not :water { return false }
  }

  true
}

test "at 1600 by 400, the range is level only at its lakes, on every day" {
  expect is_level_only_at_lakes(overview(Stage.all[each(0..5)], 4, 0).lens(4))
}

test "at 1600 by 400, the first and last days have the range in view at both edges" {
  window = overview(each(Stage.first, Stage.fifth), 4, 0).lens(4)
  x = in_centimeters(window.place(vec2(each(0, 1), 0)).x)
  expect 0 < window.uv(in_meters(route.survey(1).surface(x))).y < 1
}

// Every picture is drawn through a lens, however its shot was chosen.
test "no shot shows a shelf beyond the land, in a window of any shape" (
  x: i16,
  height: u16,
  pixels: (u16, u16),
) {
  aspect = (F32(pixels.0) + 1) / (F32(pixels.1) + 1)
  window = Shot { center: vec2(F32(x), 3000), height: F32(height) + 1 }.lens(aspect)
  expect window.place(vec2(0, 0)).x > -1 and window.place(vec2(1, 1)).x < route.length
  expect is_level_only_at_lakes(window)
  expect (window.size.x / window.size.y / aspect - 1).abs() < 0.001
}

test "a wide window that's shifted onto the land still shows the stage, and zooms in place" (
  stage: Stage,
) {
  (before, anchor) = (overview(stage, 4, 0), vec2(if stage is :fifth { 0.6 } else { 0.4 }, 0.5))
  expect [stage.start(), stage.roost()].all(lake => shows(before, 4, in_meters(lake)))
  after = before.moved(anchor, vec2(0, 0), 3.5, stage, 4)
  expect (after.lens(4).place(anchor) - before.lens(4).place(anchor)).length() < 0.1
}

test "any ground on the stage, or up to 2 km off it, can be brought into view" (
  stage: Stage,
  along: u8,
  width: u8,
  zoom: u8,
) {
  aspect = F32(width) / 60 + 0.3
  place = in_meters(route.survey(1).surface(stage.start().x + (Int(along) * 34 - 2000) * 100))
  before =
    overview(stage, aspect, 0).moved(vec2(0, 0), vec2(0, 0), F32(zoom) / 50 + 1, stage, aspect)
  after = before.showing(place, stage, aspect)
  expect after.height == before.height
  uv = after.lens(aspect).uv(place)
  expect 0.02 < uv.x < 0.98 and 0.02 < uv.y < 0.98
}
