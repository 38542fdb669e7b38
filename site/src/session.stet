// The page's state: the world, and what the player is doing to it.
import browser
import shading { Vec2, vec2 }
import extra/gestures
import widgets/toasts
import ./grip { Grip }
import ./rules/cloud { is_in_cloud }
import ./scene/painter { Painter }
import ./words
import ./world { World }

// An arrow key moves the camera by this share of the window.
const camera_stride: F32 = 0.1

pub table Pace | speed: F32 {
  paused       | 0
  steady       | 1
  hurried      | 4
}

// How long a journey's result shows, and the steps in which that's counted off.
const ending_time = 25s
const ending_step = 250ms

pub var pace = Pace.steady
pub var shows_help = false
var world = World.opening()
var time_at_the_end = 0s
var grip = Grip()
var has_shone = false

pub live stage = @world.journey.stage
pub live census = @world.journey.census()
pub live outlook = @world.outlook()
pub live advice = words.advice(@stage, @census, @world.journey.sunshine() > 0, @has_shone, @outlook)
pub live followed = @world.followed()

pub live is_followed_in_cloud =
  @followed is some(bird) and is_in_cloud(bird.at, @world.journey.clouds)

pub live markers = @world.markers()
pub live shows_stage = @world.watching is :stage
pub live burned = @world.journey.burned
pub live is_over = @world.journey.is_over()
live speed: F32 = if @shows_help { 0 } else { @pace.speed }
live is_day_done = @world.journey.is_day_done()

// `seconds` is the time since the last frame.
pub fn show_frame(edit artist: Painter, canvas: HTMLCanvasElement, seconds: F32) {
  @world.resize(F32(max(canvas.width, 1)) / F32(max(canvas.height, 1)))
  @world.step(seconds * @speed)
  @world.move_camera(seconds)
  artist.paint(@world.scene(), canvas)
}

pub fn toggle_pace(chosen: Pace) {
  @pace = if @pace == chosen { :steady } else { chosen }
}

pub fn open_help() { @shows_help = true }

pub fn close_help() { @shows_help = false }

pub fn follow_next() { @world.follow_next() }

pub fn watch_stage() { @world.watch_stage() }

pub fn look_at(place: Vec2) { @world.look_at(place) }

pub fn zoom_camera(zoom: F32) { @world.drag_camera(vec2(0.5, 0.5), Vec2.zero(), zoom) }

pub fn nudge_camera(right: F32, down: F32) {
  @world.drag_camera(vec2(0.5, 0.5), vec2(-right, -down) * camera_stride, 1)
}

task report_nightfall {
  run while @is_day_done and not @is_over

  toasts.show(words.nightfall(@stage, @census), duration: 9s)
}

task linger_at_the_end {
  run while @is_over and @speed > 0

  while @time_at_the_end < ending_time {
    await sleep(ending_step)
    @time_at_the_end += ending_step
  }

  start_next_autumn()
}

// The wait gives the picture time to fade out. The help brings it back until that's closed.
pub action start_next_autumn() {
  skip if running

  await sleep(1s)
  while @shows_help {
    await until not @shows_help
    await sleep(1s)
  }

  (@world, @time_at_the_end) = (@world.next_autumn(Random.below(1_000_000)), 0s)
}

// ## The sun

fn shine_under(pointer: PointerEvent) {
  @has_shone = true
  @world.shine_at(across_window(pointer.x, pointer.y, pointer).x)
}

pub fn nudge_sun(strides: F32, is_repeat: Bool) {
  @has_shone = true
  @world.nudge_sun(strides, is_repeat)
}

pub fn stop_shining() { @world.stop_shining() }

// ## The pointer

pub fn press(event: PointerEvent) {
  // A browser may open its menu for another button, and then never report that it was let go.
  if event.button != 0 { return }

  @grip.press(event)
  if @grip.holds_sun(event.id) { shine_under(event) } else { stop_shining() }
}

pub fn move(event: PointerEvent) {
  if @grip.move(event) is some(motion) { drag_camera(motion, event) }
  if @grip.holds_sun(event.id) { shine_under(event) }
}

pub fn release(event: PointerEvent) {
  if @grip.holds_sun(event.id) { stop_shining() }
  @grip.release(event)
}

pub fn turn_wheel(event: PointerEvent) {
  drag_camera(gestures.wheel(event, always_zooms: true), event)
}

fn drag_camera(motion: gestures.Motion, event: PointerEvent) {
  anchor = across_window(motion.x, motion.y, event)
  @world.drag_camera(anchor, across_window(motion.dx, motion.dy, event), F32(motion.scale))
}

// Turns pixels into fractions of the window's size.
fn across_window(x: F64, y: F64, event: PointerEvent) -> Vec2 {
  vec2(F32(x / max(event.width, 1.0)), F32(y / max(event.height, 1.0)))
}
