// The migration as it's watched: this keeps the rules in time with the screen, and remembers what
// only the picture needs.
import ./camera { Shot }
import ./rules/land
import ./rules/migration { Migration, ticks_per_second }
import ./scene/lens { Lens }
import ./scene/light { Light }
import ./scene/painter { Scene }
import ./scene/pose { Pose }

pub type World {
  pub readonly journey: Migration,
  // Each crane's poses at the last two ticks.
  poses: List<(Pose, Pose)>,
  shot: Shot,
  aspect: F32 = 1.6,
  // How much of the time until the next tick has passed, from 0 to 1.
  progress: F32 = 0,
  seconds: F32 = 0,
}

pub fn World.new(seed: Int) -> World {
  journey = Migration(seed)
  poses = journey.birds.cranes.map(bird => (Pose.of(bird), Pose.of(bird)))
  World { journey, poses, shot: camera.overview(:first, 1.6, 0) }
}

// ## Time

pub fn World.step(edit self, seconds: F32) {
  @seconds += seconds
  @progress += seconds * ticks_per_second
  while @progress >= 1 {
    @progress -= 1
    @tick()
  }
}

fn World.tick(edit self) {
  @journey.tick(none)
  for id, bird in @journey.birds.cranes {
    latest = @poses[id].1
    @poses[id] = (latest, latest.following(bird))
  }
}

// ## The camera

// `aspect` is the window's width over its height.
pub fn World.resize(edit self, aspect: F32) {
  if aspect == @aspect { return }
  @aspect = aspect
  @shot = @wanted_shot()
}

pub fn World.move_camera(edit self, seconds: F32) {
  @shot.ease_toward(@wanted_shot(), seconds * 0.9)
}

// The camera moves on to the next stage during the night.
fn World.wanted_shot(self) -> Shot {
  today = @journey.stage
  stage = if @journey.is_day_done() { today.next() else today } else { today }
  camera.overview(stage, @aspect, @middle_of_flock())
}

fn World.middle_of_flock(self) -> F32 {
  traveling = @journey.birds.cranes.filter(bird => bird.activity is not :left_behind)
  if traveling.is_empty() { return @shot.center.x }
  F32(traveling.sum(bird => bird.at.x) / traveling.size) / land.meter
}

fn World.window(self) -> Lens { @shot.lens(@aspect) }

// ## The picture

pub fn World.scene(self) -> Scene {
  Scene {
    journey: @journey,
    poses: @poses.map(((earlier, latest)) => earlier.blend(latest, @progress)),
    window: @window(),
    hour: Light.at(F32(@journey.clock)),
    seconds: @seconds,
  }
}
