// The page: it finds a GPU, and then moves and draws the world on each frame.
import browser
import gpu
import graphics
import shading { vec2 }
import ./world { World }

// A hidden tab gets no frames, so the time between two of them is limited.
const longest_frame_ms = 250.0

var screen: HTMLCanvasElement? = none
var has_gpu: Bool? = none
var world = World.opening()
var is_pressed = false

fn point(event: PointerEvent) {
  uv = vec2(F32(event.x / max(event.width, 1.0)), F32(event.y / max(event.height, 1.0)))
  @world.shine_at(if @is_pressed { uv } else { none })
}

// A browser may take its GPU away, as after a long sleep, and then have none for a while.
task find_gpu {
  loop {
    @has_gpu = await gpu.start()
    if @has_gpu == true {
      await gpu.lost()
      @has_gpu = none
    }

    await sleep(2s)
  }
}

task play {
  run while @has_gpu == true and @screen is some(canvas)

  var last_frame = await Window.next_frame()
  loop {
    now = await Window.next_frame()
    graphics.resize_to_display(canvas, most_pixels: 2_600_000)
    seconds = F32(min(now - last_frame, longest_frame_ms) / 1000.0)
    @world.resize(F32(canvas.width) / F32(max(canvas.height, 1)))
    @world.step(seconds)
    @world.move_camera(seconds)
    @world.scene().paint(canvas)
    last_frame = now
  }
}

view Page() {
  <main>
    <canvas
      role="img"
      aria-label="Cranes crossing a mountain range."
      on.mount={@screen = element}
      on.pointerdown={
        @is_pressed = true
        point(event)
      }
      on.pointermove={point(event)}
      on.pointerup={
        @is_pressed = false
        point(event)
      }
      on.pointercancel={
        @is_pressed = false
        point(event)
      }
    ></canvas>
    if @has_gpu == false { <p>"This page needs WebGPU."</p> }
  </main>
}
