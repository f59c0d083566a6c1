// Its crown's middle is 4 m up, and its radius is 2 m.
const tree = Tree { trunk: Point { x: 500, y: 500 }, height: 600, spread: 400, is_evergreen: true }

test "an overhead sun is blocked just under the crown, and a ray that grazes it gets by" {
  overhead = Ray { across: 0, along: 0, up: 100_000 }
  expect tree.blocks(Point { x: 699, y: 500 }, overhead, 0)
  expect not tree.blocks(Point { x: 700, y: 500 }, overhead, 0)
  expect Tree { ..tree, spread: 401 }.blocks(Point { x: 700, y: 500 }, overhead, 0)
}

test "a crown blocks a ray that's heading for it, and not one that's leaving it" {
  (rightward, leftward) =
    (Ray { across: 99_000, along: 0, up: 100 }, Ray { across: -99_000, along: 0, up: 100 })
  expect tree.blocks(Point { x: 100, y: 500 }, rightward, 400)
  expect not tree.blocks(Point { x: 100, y: 500 }, leftward, 400)

  // This one passes under it, through the trunk.
  expect not tree.blocks(Point { x: 100, y: 500 }, rightward, 180)
}

test "there's no sun inside a crown" (ray: Ray) {
  expect tree.blocks(Point { x: 500, y: 699 }, ray, 400)
}

test "a spread of an odd number of centimeters isn't rounded down" {
  canopy = Circle { center: Point { x: 820, y: 500 }, radius: 120 }
  expect not tree.crowds(canopy, false)
  expect Tree { ..tree, spread: 401 }.crowds(canopy, false)
}
