// The migration as it's watched: this keeps the rules in time with the screen.
import browser
import shading { vec2 }
import ./rules/migration { Migration, ticks_per_second }
import ./scene/lens { Lens, in_meters }
import ./scene/painter

// `progress` is how much of the time until the next tick has passed, from 0 to 1.
pub type World { pub readonly journey: Migration, progress: F32 = 0, seconds: F32 = 0 }

pub fn World.new(seed: Int) -> World { World { journey: Migration(seed) } }

pub fn World.step(edit self, seconds: F32) {
  @seconds += seconds
  @progress += seconds * ticks_per_second
  while @progress >= 1 {
    @journey.tick(none)
    @progress -= 1
  }
}

pub fn World.draw(self, canvas: HTMLCanvasElement) {
  aspect = F32(canvas.width) / F32(max(canvas.height, 1))
  center = in_meters(@journey.stage.start()) + vec2(2400, 1050)
  painter.paint(canvas, @journey, Lens { center, size: vec2(5800, 5800 / aspect) }, @seconds)
}
