// The page: it finds a GPU, and then moves and draws the world on each frame.
import browser
import gpu
import graphics
import widgets/toasts
import ./controls
import ./panels
import ./scene/painter { Painter }
import ./session

// A hidden tab gets no frames, so the time between two of them is limited.
const longest_frame_ms = 250.0

var screen: HTMLCanvasElement? = none
var has_gpu: Bool? = none

// A browser may take its GPU away, as after a long sleep, and then have none for a while.
task find_gpu {
  loop {
    @has_gpu = await gpu.start()
    if @has_gpu == true {
      await gpu.lost()
      @has_gpu = none
    }

    await sleep(2s)
  }
}

task play {
  run while @has_gpu == true and @screen is some(canvas)

  var artist = Painter()
  var last_frame = await Window.next_frame()
  loop {
    now = await Window.next_frame()
    graphics.resize_to_display(canvas, most_pixels: 2_600_000)
    session.show_frame(edit artist, canvas, F32(min(now - last_frame, longest_frame_ms) / 1000.0))
    last_frame = now
  }
}

view Page() {
  <main class="dark" on.keydown={controls.press(event)}>
    <canvas
      class.faded={session.start_next_autumn.running and not session.shows_help}
      role="img"
      aria-label="Cranes crossing a mountain range. Warm the slopes with short touches, and they'll climb in the air that rises."
      on.mount={@screen = element}
      on.pointerdown={session.press(event)}
      on.pointermove={session.move(event)}
      on.pointerup={session.release(event)}
      on.pointercancel={session.release(event)}
      // A menu could swallow the release of the button that's holding the sun.
      on.contextmenu={event.prevent_default()}
      on.wheel.prevent={session.turn_wheel(event)}
    ></canvas>
    if @has_gpu == false {
      <p class="notice">"This page needs WebGPU."</p>
    } else {
      <panels.Heading/>
      if session.is_over { <panels.Ending/> }
      <controls.Markers/>
      <footer>
        if session.followed is some(bird) {
          <panels.Portrait bird={bird}/>
        } else {
          <panels.Advice/>
        }
        <controls.Toolbar/>
      </footer>
    }
    <controls.Help/>
    <toasts.ToastList/>
  </main>
}
