// The migration as it's watched: this keeps the rules in time with the screen.
import browser
import shading { vec2 }
import ./rules/migration { Migration, ticks_per_second }
import ./scene/lens { Lens, in_meters }
import ./scene/painter
import ./scene/pose { Pose }

// Each crane has two poses, from the last two ticks. `progress` is how much of the time until the
// next tick has passed, from 0 to 1.
pub type World {
  pub readonly journey: Migration,
  poses: List<(Pose, Pose)>,
  progress: F32 = 0,
  seconds: F32 = 0,
}

pub fn World.new(seed: Int) -> World {
  journey = Migration(seed)
  World { poses: journey.birds.cranes.map(bird => (Pose.of(bird), Pose.of(bird))), journey }
}

pub fn World.step(edit self, seconds: F32) {
  @seconds += seconds
  @progress += seconds * ticks_per_second
  while @progress >= 1 {
    @tick()
    @progress -= 1
  }
}

fn World.tick(edit self) {
  @journey.tick(none)
  for id, bird in @journey.birds.cranes {
    latest = @poses[id].1
    @poses[id] = (latest, latest.following(bird))
  }
}

pub fn World.draw(self, canvas: HTMLCanvasElement) {
  aspect = F32(canvas.width) / F32(max(canvas.height, 1))
  center = in_meters(@journey.stage.start()) + vec2(2400, 1050)
  poses = @poses.map(((earlier, latest)) => earlier.blend(latest, @progress))
  painter.paint(canvas, @journey, poses, Lens { center, size: vec2(5800, 5800 / aspect) }, @seconds)
}
