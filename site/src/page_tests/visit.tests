// What the tests of the page share.
import shading { Vec2, vec2 }
import test_tabs { BrowserTab, TestColor, css, open_blank_tab, wait }
import ../rules/land { meter }
import ../rules/players { stranded_in }
import ../scene/lens { in_meters }
import ../scene/trails { Mark }
import ../world { World }

pub const window_size = vec2(960, 600)
pub const frame = 250ms

// The advice before the player has shone the sun, and on the first morning after that.
pub const first_hint =
  "Press a slope ahead of the cranes to warm it. Use short touches, of about three seconds."

pub const first_tip =
  "Warm air is invisible. One crane has to find it, and the rest will see it climb."

pub const move_on = "A cloud is gathering over your sun. Move on."
pub const in_shade = "Your patch is in shade, and warms nothing there. Try another slope."

// A page, and a world of the test's own that's put through the same steps. That one says where
// things ought to be in the picture.
pub data Visit { tab: BrowserTab, twin: World, speed: F32 = 1, size: Vec2 = window_size }

// Drawing is slow without a real GPU, so nothing is drawn until a test asks.
pub fn visit_unseen(has_touch_screen: Bool = false) -> Visit {
  tab = open_blank_tab()
  tab.add_gpu()
  if has_touch_screen { tab.add_touch_screen() }
  tab.resize(960, 600)
  tab.set_frame_rate(4)
  tab.visit("/")
  tab.set_gpu_drawing(false)

  Visit { tab, twin: World.opening() }
}

pub fn visit() -> Visit {
  var page = visit_unseen()
  page.draw()
  page
}

// Hurries the opening journey to its end.
pub fn visit_ending() -> Visit {
  var page = visit_unseen()
  page.hurry()
  while not page.twin.journey.is_over() { page.run(2) }
  page
}

// ## Steps that the page and its twin both take

pub fn Visit.run(edit self, frames: Int) {
  wait(frame * frames)
  for _ in 0..frames {
    @twin.step(0.25 * @speed)
    @twin.move_camera(0.25)
  }
}

pub fn Visit.hurry(edit self) {
  @tab.click("Hurry")
  @speed = 4
}

pub fn Visit.pause(edit self) {
  @tab.click("Pause")
  @speed = 0
}

pub fn Visit.resume(edit self) {
  @tab.click("Pause")
  @speed = 1
}

pub fn Visit.resize(edit self, width: Int, height: Int) {
  @tab.resize(width, height)
  @size = vec2(F32(width), F32(height))
  @twin.resize(@size.x / @size.y)
}

pub fn Visit.draw(edit self) {
  @tab.set_gpu_drawing(true)
  @run(1)
  @tab.set_gpu_drawing(false)
}

pub fn Visit.hold_sun(edit self, place: Vec2) {
  (x, y) = @pixel_of(place)
  @tab.point_at(css("canvas"), x, y)
  @tab.pointer_down()
  @twin.shine_at(@twin.scene().window.uv(place).x)
}

pub fn Visit.let_go(edit self) {
  @tab.pointer_up()
  @twin.stop_shining()
}

pub fn Visit.follow_next(edit self) {
  @tab.press("f")
  @twin.follow_next()
}

// ## Where the twin has things

pub fn Visit.surface(self, x: Int) -> Vec2 { in_meters(@twin.journey.ground.surface(x * meter)) }

pub fn Visit.pixel_of(self, place: Vec2) -> (F64, F64) {
  pixel = @twin.scene().window.uv(place) * @size
  (F64(pixel.x), F64(pixel.y))
}

// Where across the window each stranded crane is, from 0 at its left edge to 1 at its right.
pub fn Visit.stranded_across(self) -> List<F32> {
  scene = @twin.scene()
  stranded_in(@twin.journey).map(bird => scene.window.uv(in_meters(bird.at)).x)
}

// ## What the page shows

pub fn Visit.advice(self) -> Text { @tab.texts(css(".advice")).join(" ") }

// The figures of the tally, without their labels.
pub fn Visit.tally(self) -> List<Text> { @tab.texts(css(".tally dd")) }

// The tally's figure under this label, if it has one.
pub fn Visit.figure(self, label: Str) -> Text? {
  position = try @tab.texts(css(".tally dt")).find_where(shown => shown == label)
  @tally()[position]
}

pub fn Visit.shows_same_fat(self) -> Bool {
  @tally().last() == "{@twin.journey.census().mean_fat} g"
}

// The color at a place in the world, which is given in meters.
pub fn Visit.color(self, place: Vec2) -> TestColor {
  (x, y) = @pixel_of(place)
  @tab.color_at(css("canvas"), x, y)
}

pub fn is_white(color: TestColor) -> Bool { color.r > 205 and color.g > 205 and color.b > 205 }

// The colors in the middle of the latest few marks of some kind, that the cranes have left well
// behind.
pub fn Visit.trail_colors(self, is_wanted: fn(Mark) -> Bool) -> List<TestColor> {
  scene = @twin.scene()
  marks = scene.trails.batches.values()
    .flat_map(batch => batch.filter(mark => mark.seconds < scene.seconds - 1.5 and is_wanted(mark)))
  marks[marks.size - 12..].map(mark => @color(mark.from.mix(mark.to, 0.5) + vec2(2, 0)))
}
