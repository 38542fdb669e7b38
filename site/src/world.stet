// The migration as it's watched: this keeps the rules in time with the screen, and remembers what
// only the picture needs.
import shading { Vec2, vec2 }
import ./camera { Shot }
import ./hand { Hand }
import ./markers { Marker }
import ./rules/air { Patch }
import ./rules/crane { Crane }
import ./rules/land
import ./rules/migration { Migration, ticks_per_second }
import ./rules/outlook { Outlook }
import ./scene/clouds { Puff }
import ./scene/lens { Lens }
import ./scene/light { Light }
import ./scene/painter { Scene }
import ./scene/pose { Pose }
import ./scene/sunlight { Beam }
import ./scene/trails { Trails }

// The camera is `placed` once the player has moved it by hand.
pub type Subject = stage | crane(id: Size) | placed

pub type World {
  pub readonly journey: Migration,
  // Each crane's poses at the last two ticks.
  poses: List<(Pose, Pose)>,
  trails: Trails = Trails(),
  pub readonly watching: Subject = :stage,
  shot: Shot,
  aspect: F32 = 1.6,
  // Where the sun is held, or was last held if it isn't shining. An arrow key goes on from there.
  hand: Hand = Hand {},
  is_shining: Bool = false,
  // The patch that's drawn, which fades in and out.
  patch: Patch = Patch { x: 0, strength: 0 },
  // How much of the time until the next tick has passed, from 0 to 1.
  progress: F32 = 0,
  seconds: F32 = 0,
}

pub fn World.new(seed: Int) -> World { World.of(Migration(seed)) }

fn World.of(take journey: Migration) -> World {
  poses = journey.birds.cranes.map(bird => (Pose.of(bird), Pose.of(bird)))
  World { shot: camera.overview(journey.stage, 1.6, 0), journey, poses }
}

// A morning that's well under way, with two stairs already warmed, so that the first frame shows
// what there is to do. Each touch is too short to gather a wisp.
pub fn World.opening() -> World {
  var world = World(1)
  for turn in 0..14 {
    world.shine_at(if turn % 2 == 0 { 0.2 } else { 0.42 })
    world.step(3)
  }

  // That sun wasn't the player's, whose own starts afresh in the middle of the window.
  world.journey = world.journey.without_lingering()
  (world.hand, world.is_shining) = (Hand {}, false)
  world.step(1)
  world
}

// A new journey on new mountains. The sun is let go, and all that's kept is where it was held.
pub fn World.next_autumn(self, seed: Int) -> World { World { ..World(seed), hand: @hand } }

// ## Time

pub fn World.step(edit self, seconds: F32) {
  @seconds += seconds
  @progress += seconds * ticks_per_second
  while @progress >= 1 {
    @progress -= 1
    @tick()
  }

  @trails.forget_faded(@seconds)
}

fn World.tick(edit self) {
  aim = @aim()
  @journey.tick(aim)
  if @journey.is_day_done() { @watching = :stage }

  brightening = if aim is none { -8 } else { 50 }
  @patch = Patch {
    x: aim else @patch.x,
    strength: (@patch.strength + brightening).clamp(0, @journey.sunshine()),
  }

  for id, bird in @journey.birds.cranes {
    latest = @poses[id].1
    next = latest.following(bird)
    @trails.extend(bird, latest.at, next.at, @seconds - @progress / ticks_per_second)
    @poses[id] = (latest, next)
  }
}

// ## The sun

// `across` runs from 0 at the window's left edge to 1 at its right.
pub fn World.shine_at(edit self, across: F32) { (@hand, @is_shining) = (Hand { across }, true) }

pub fn World.stop_shining(edit self) { @is_shining = false }

// Holds the sun a step on from where it was last held. A press stops at a crane that needs lifting,
// but the repeats of a key that's held down sweep past.
pub fn World.nudge_sun(edit self, strides: F32, is_repeat: Bool = false) {
  stops = @journey.birds.cranes.filter(bird => not is_repeat and needs_lifting(bird))
  @hand = @hand.nudged(strides, stops.map(bird => bird.at.x), @window())
  @is_shining = true
}

// A spent crane can hang against a slope for some seconds before it's stranded.
fn needs_lifting(bird: Crane) -> Bool {
  bird.activity is :stranded or (bird.activity is :spent and bird.run == 0)
}

// The x that the player's sun falls on, if it's shining.
fn World.aim(self) -> Int? {
  if @is_shining { @hand.aim(@window()) } else { none }
}

pub fn World.outlook(self) -> Outlook { Outlook.of(@journey, @aim()) }

// ## The camera

// `aspect` is the window's width over its height.
pub fn World.resize(edit self, aspect: F32) {
  if aspect == @aspect { return }
  @aspect = aspect
  @shot = @wanted_shot()
}

pub fn World.move_camera(edit self, seconds: F32) {
  @shot.ease_toward(@wanted_shot(), seconds * 0.9)
}

// Follows the next crane that's in the air, if any is.
pub fn World.follow_next(edit self) {
  flying = @journey.birds.cranes.filter(bird => bird.is_airborne()).map(bird => bird.id)
  current: Int = @followed()?.id else -1
  next = flying.first_where(id => id > current) else flying.first()
  if next is some(id) { @watching = :crane(id) }
}

pub fn World.watch_stage(edit self) { @watching = :stage }

pub fn World.drag_camera(edit self, anchor: Vec2, shift: Vec2, zoom: F32) {
  if @journey.is_day_done() { return }
  @shot = @shot.moved(anchor, shift, zoom, @journey.stage, @aspect)
  @watching = :placed
}

// The stranded cranes that are out of the window, while there's sun to lift them with.
pub fn World.markers(self) -> List<Marker> {
  if @journey.sunshine() == 0 { return [] }
  stranded = @journey.birds.cranes.filter(bird => bird.activity is :stranded)
  markers.pointing_to(stranded.map(bird => @poses[bird.id].1.at), @window())
}

pub fn World.look_at(edit self, place: Vec2) {
  @shot = @shot.showing(place, @journey.stage, @aspect)
  @watching = :placed
}

pub fn World.followed(self) -> Crane? {
  if @watching is :crane(id) { @journey.birds.cranes[id] } else { none }
}

fn World.wanted_shot(self) -> Shot {
  match @watching {
    :stage => @overview()
    :placed => @shot
    :crane(id) => camera.close_up(@poses[id].1.at, @aspect)
  }
}

// The camera moves on to the next stage during the night.
fn World.overview(self) -> Shot {
  today = @journey.stage
  stage = if @journey.is_day_done() and not @journey.is_over() {
    today.next() else today
  } else {
    today
  }

  camera.overview(stage, @aspect, @middle_of_flock())
}

fn World.middle_of_flock(self) -> F32 {
  traveling = @journey.birds.cranes.filter(bird => bird.activity is not :left_behind)
  if traveling.is_empty() { return @shot.center.x }
  F32(traveling.sum(bird => bird.at.x) / traveling.size) / land.meter
}

fn World.window(self) -> Lens { @shot.lens(@aspect) }

// ## The picture

pub fn World.scene(self) -> Scene {
  patches = @journey.gaps() + [Patch { ..@patch, x: @aim() else @patch.x }]
  puffs = @journey.clouds.map(Puff.of)
  Scene {
    journey: @journey,
    poses: @poses.map(((earlier, latest)) => earlier.blend(latest, @progress)),
    trails: @trails,
    beams: patches.map(patch => Beam.of(patch, @journey.ground, puffs)),
    puffs,
    followed: @followed()?.id,
    window: @window(),
    hour: Light.at(F32(@journey.clock)),
    seconds: @seconds,
  }
}
