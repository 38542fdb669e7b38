// Draws a frame, from far to near.
import browser
import gpu
import graphics { Frame, RenderPass }
import shading { Rgb, Vec2, black, exp, transparent, vec2 }
import ../rules/migration { Migration }
import ./clouds { Puff }
import ./cues
import ./figure
import ./forest { Tree }
import ./lakes
import ./lens { Lens }
import ./light { Light }
import ./pose { Pose }
import ./ranges
import ./relief { scatter }
import ./slopes { Slopes }
import ./strokes { Stroke }
import ./sunlight { Beam }
import ./trails { Trails }

// All that a frame shows.
pub data Scene {
  journey: read Migration,

  poses: List<Pose>,
  trails: read Trails,
  beams: List<Beam>,
  puffs: List<Puff>,
  followed: Size?,
  window: Lens,
  hour: Light,
  seconds: F32,
}

// What's kept on the GPU from one frame to the next. It can all be made again if the GPU is lost.
pub type Painter {
  seed: Int? = none,
  woods: List<gpu.Buffer<Tree>> = [],
  marks: trails.Copies = Map(),
}

pub fn Painter.new() -> Painter { Painter {} }

pub fn Painter.paint(edit self, scene: Scene, canvas: HTMLCanvasElement) {
  // Each migration has its own seed, and its own mountains.
  if @seed != scene.journey.seed {
    self = Painter {
      seed: scene.journey.seed,
      woods: forest.stands(forest.plant(scene.journey.ground)),
    }
  }

  scene.trails.update_copies(edit @marks)

  var frame = Frame.new(canvas)
  window = Lens { ..scene.window, pixel: scene.window.size.y / F32(frame.height) }
  picture = frame.render_to_texture(
    frame.width,
    frame.height,
    transparent,
    (edit pass) => @paint_layers(edit pass, scene, window),
  )
  frame.render_to_screen(black, (edit pass) => pass.fill(pixel => {
    develop(pixel.sample(picture, pixel.uv).rgb(), pixel.uv, vec2(pixel.x, pixel.y))
  }))
}

fn Painter.paint_layers(self, edit pass: RenderPass, scene: Scene, window: Lens) {
  (ridge, hour) = (scene.slopes(), scene.hour)
  pass.camera = window.projection()
  pass.fill(pixel => landscape(pixel.position_2d(), ridge, window))
  forest.paint(edit pass, @woods, ridge, window)
  pass.fill_with_alpha(:alpha, pixel => ranges.foreground(pixel.position_2d(), window, hour))
  sunlight.paint_shafts(edit pass, ridge.beams, ridge.puffs, hour, scene.seconds)

  // Most of a cloud is drawn behind the cranes and their trails, so that they show through it.
  clouds.paint(edit pass, ridge.puffs, 0.7, hour)
  trails.paint(edit pass, @marks, window, scene.seconds)
  hints =
    cues.strokes_of(scene.journey.birds.cranes, scene.poses, scene.followed, window, scene.seconds)
  strokes.paint(edit pass, hints + scene.cranes(), window)
  clouds.paint(edit pass, ridge.puffs, 0.12, hour)
}

fn Scene.slopes(self) -> Slopes {
  Slopes {
    heights: gpu.Buffer.of(slopes.heights_of(@journey.ground)),
    warmth: sunlight.warmth_of(@journey.above),
    beams: gpu.Buffer.of(@beams),
    puffs: gpu.Buffer.of(@puffs),
    hour: @hour,
    seconds: @seconds,
  }
}

fn landscape(place: Vec2, ridge: Slopes, window: Lens) -> Rgb {
  depth = ridge.depth(place)
  share = window.coverage(depth)
  var color = black
  if share < 1 {
    distance = ranges.color(place, window, ridge.hour, ridge.seconds)
    behind = lakes.far_shore(distance, place.x, -depth, window, ridge.hour)

    // The air under a cloud is a little darker, which leads the eye down to the shadow.
    color += clouds.dimmed(behind, clouds.shadow(ridge.puffs, place) * 0.3) * (1 - share)
  }

  if share > 0 {
    dry = ridge.color(place, depth)
    color += lakes.over(
      dry,
      place,
      depth,
      ridge.shadow(place, depth),
      window,
      ridge.hour,
      ridge.seconds,
    ) * share
  }

  color
}

fn Scene.cranes(self) -> List<Stroke> {
  var drawn = List<Stroke>()
  for id, stance in @poses {
    drawn.append(figure.strokes_of(stance, @hour, @seconds + F32(id) * 17.3))
  }

  drawn
}

// Lets bright colors fade gently to white, darkens the corners, and hides bands under a fine grain.
fn develop(color: Rgb, uv: Vec2, pixel: Vec2) -> Rgb {
  exposure = 1.4 - (uv - 0.5).length_squared() * 0.7 + (scatter(pixel) - 0.5) * 0.05
  color.map(amount => 1 - exp(-amount * exposure))
}
