// What it means for a wall or a tree to shade a spot, for the claims in light.stet. None of it
// runs. It follows a ray through space, and calls none of the code that it judges, so don't merge
// the two.
import ../courtyard { Courtyard, Wall }
import ../floor { Point }
import ../sky { Ray }
import ../trees { Tree }

// A place on the line from a spot toward the sun, which is `steps / parts` rays out from the spot.
pub spec data Stretch { steps: Int, parts: Int }

pub spec fn is_on_the_floor(yard: Courtyard, spot: Point) -> Bool {
  0 < spot.x < yard.width and 0 < spot.y < yard.depth
}

// Whether that place is straight above a wall's foot, which runs from corner to corner.
pub spec fn is_over(yard: Courtyard, wall: Wall, spot: Point, ray: Ray, out: Stretch) -> Bool {
  x = spot.x * out.parts + ray.across * out.steps
  y = spot.y * out.parts + ray.along * out.steps
  (width, depth) = (yard.width * out.parts, yard.depth * out.parts)
  out.steps > 0 and out.parts > 0 and 0 <= x <= width and 0 <= y <= depth and match wall {
    :far => y == 0
    :right => x == width
    :near => y == depth
    :left => x == 0
  }
}

pub spec fn top_of(yard: Courtyard, wall: Wall) -> Int {
  match wall {
    :far => yard.heights.far
    :right => yard.heights.right
    :near => yard.heights.near
    :left => yard.heights.left
  }
}

pub spec fn crosses(yard: Courtyard, wall: Wall, spot: Point, ray: Ray) -> Bool {
  any out: Stretch { is_over(yard, wall, spot, ray, out) }
}

// Whether the line to the sun, from `height` above the spot, goes through a wall below its top.
pub spec fn is_stopped_by(yard: Courtyard, wall: Wall, spot: Point, height: Int, ray: Ray) -> Bool {
  any out: Stretch {
    is_over(yard, wall, spot, ray, out)
      and height * out.parts + ray.up * out.steps < top_of(yard, wall) * out.parts
  }
}

pub spec fn gets_over_the_walls(yard: Courtyard, spot: Point, height: Int, ray: Ray) -> Bool {
  ray.up > 0 and every wall: Wall { not is_stopped_by(yard, wall, spot, height, ray) }
}

// Whether that place is less than half the tree's spread from the middle of its crown, which is
// that far below its top. Every length is doubled, so that the halves are exact.
pub spec fn is_in_crown(tree: Tree, spot: Point, height: Int, ray: Ray, out: Stretch) -> Bool {
  x = 2 * (spot.x * out.parts + ray.across * out.steps) - 2 * tree.trunk.x * out.parts
  y = 2 * (spot.y * out.parts + ray.along * out.steps) - 2 * tree.trunk.y * out.parts
  z = 2 * (height * out.parts + ray.up * out.steps) - (2 * tree.height - tree.spread) * out.parts
  radius = tree.spread * out.parts
  out.steps >= 0 and out.parts > 0 and x * x + y * y + z * z < radius * radius
}

pub spec fn passes_through(tree: Tree, spot: Point, height: Int, ray: Ray) -> Bool {
  any out: Stretch { is_in_crown(tree, spot, height, ray, out) }
}

pub spec fn sees_the_sun(
  yard: Courtyard,
  crowns: [Tree],
  spot: Point,
  height: Int,
  ray: Ray,
) -> Bool {
  gets_over_the_walls(yard, spot, height, ray)
    and every tree in crowns { not passes_through(tree, spot, height, ray) }
}
