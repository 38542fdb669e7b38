// The page's state: the world, and what the player is doing to it.
import browser
import shading { Vec2, vec2 }
import widgets/toasts
import ./words
import ./world { World }

var world = World.opening()
var is_pressed = false
var has_shone = false

pub live stage = @world.journey.stage
pub live census = @world.journey.census()
pub live advice = words.advice(@stage, @census, @world.journey.sunshine() > 0, @has_shone)
live is_day_done = @world.journey.is_day_done()

// `seconds` is the time since the last frame.
pub fn show_frame(canvas: HTMLCanvasElement, seconds: F32) {
  @world.resize(F32(max(canvas.width, 1)) / F32(max(canvas.height, 1)))
  @world.step(seconds)
  @world.move_camera(seconds)
  @world.scene().paint(canvas)
}

task report_nightfall {
  run while @is_day_done

  toasts.show(words.nightfall(@stage, @census), duration: 9s)
}

// ## The pointer

pub fn press(event: PointerEvent) {
  (@is_pressed, @has_shone) = (true, true)
  move(event)
}

pub fn move(event: PointerEvent) {
  if @is_pressed { @world.shine_at(across_window(event.x, event.y, event)) }
}

pub fn release() {
  @is_pressed = false
  @world.shine_at(none)
}

// Turns pixels into fractions of the window's size.
fn across_window(x: F64, y: F64, event: PointerEvent) -> Vec2 {
  vec2(F32(x / max(event.width, 1.0)), F32(y / max(event.height, 1.0)))
}
