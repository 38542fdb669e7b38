// Firs, and a few larches in their autumn color, on the slopes below the tree line.
import gpu
import graphics { RenderPass }
import shading { Quad, Rgba, Vec2, abs, fract, mix, noise, random, rgb, smoothstep, vec2 }
import ../rules/land { Land }
import ../rules/route { tree_line }
import ./lakes
import ./lens { Lens }
import ./relief { Face }
import ./slopes { Slopes }

// These are in meters.
const spacing = 26
const stand_width = 1200

// Below this many rows, the mist hides the slope.
const row_count = 40

pub data Tree { root: Vec2, height: F32, depth: F32, face: Face, autumn: F32 }

// The trees come from the skyline down, so that nearer ones are drawn over those behind.
pub fn plant(ground: Land) -> List<Tree> {
  heights = slopes.heights_of(ground)
  var trees = List<Tree>()
  for row in 0..row_count {
    for column in 0..route.length / spacing {
      if sprout(heights, column, row) is some(tree) { trees.push(tree) }
    }
  }

  trees
}

// The forest thins out toward the tree line, and has clearings.
fn sprout(heights: [F32], column: Int, row: Int) -> Tree? {
  seed = (column * row_count + row) * 5
  x = (F32(column) + random(seed)) * spacing
  depth = (F32(row) + random(seed + 1)) * spacing + 4
  root = vec2(x, slopes.along(heights, x) - depth)
  vigor = smoothstep(0, 260, tree_line(x) - root.y) * smoothstep(0.15, 0.45, noise(root / 210))
  if random(seed + 2) >= vigor or lakes.inside(x, depth) > -36 { return none }

  Tree {
    root,
    height: mix(26, 42, vigor) + random(seed + 3) * 24,
    depth,
    face: slopes.face_at(heights, root, depth),
    autumn: smoothstep(0.85, 1.4, noise(root / 330 + 5) + random(seed + 4) * 0.5),
  }
}

// The forest is kept on the GPU in stands, so that those outside the window can be skipped.
pub fn stands(trees: [Tree]) -> List<gpu.Buffer<Tree>> {
  var groups = List.filled(route.length / stand_width + 1, List<Tree>())
  for tree in trees {
    groups[tree.root.x.to_int_clamped() / stand_width].push(tree)
  }

  groups.map(group => gpu.Buffer.of(group))
}

pub fn paint(edit pass: RenderPass, woods: [gpu.Buffer<Tree>], ridge: Slopes, window: Lens) {
  for number, stand in woods {
    distance = abs((F32(number) + 0.5) * stand_width - window.center.x)
    if distance > (window.size.x + stand_width) / 2 + spacing { continue }
    pass.draw_quads(
      stand,
      :alpha,
      tree => Quad.rectangle(tree.root + vec2(0, tree.height / 2), vec2(0.64, 1) * tree.height, 0),
      (pixel, tree) => tree.color_at(pixel.position_2d(), ridge, window),
    )
  }
}

fn Tree.color_at(self, place: Vec2, ridge: Slopes, window: Lens) -> Rgba {
  offset = (place - @root) / @height
  half_width = (1 - offset.y) * mix(0.3, 0.19, fract(offset.y * 5))
  share = window.coverage((half_width - abs(offset.x)) * @height) * smoothstep(0, 0.15, offset.y)

  needles = rgb(0.016, 0.062, 0.055).mix(rgb(0.2, 0.15, 0.035), @autumn) * (0.55 + offset.y)
  sunward = smoothstep(-0.08, 0.08, offset.x * ridge.hour.side)
  sunlit = @face.sunlit(ridge.hour.side) * (0.45 + sunward * 0.9)
  ridge.lit(needles, sunlit, @root, @depth + 14)
    .with_alpha(share * smoothstep(spacing * row_count, 700, @depth))
}
