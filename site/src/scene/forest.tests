import ../rules/land { meter }
import ./lens { in_centimeters }

test "trees stand on the slopes, below the tree line, and out of the lakes" {
  ground = route.survey(3)
  trees = plant(ground)
  expect trees.size > 10_000
  for tree in trees {
    x = in_centimeters(tree.root.x)
    expect tree.root.y < F32(ground.ground(x)) / meter and tree.root.y < tree_line(tree.root.x)
    expect ground.cover(x) != :water or tree.depth > 70
  }
}
