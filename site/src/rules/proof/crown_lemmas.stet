// The steps from a crown as light_spec.stet describes it to the sums that trees.stet does.
import ../floor { Elevation, Point }
import ../sky { Ray }
import ../trees { Tree }
import ./light_spec { Stretch, is_in_crown, passes_through }

// `x`, `y` and `z` are twice the way from the ray's start to the crown's middle.
pub proof fn the_nearest_place_decides(
  tree: Tree,
  spot: Point,
  height: Elevation,
  ray: Ray,
  x: Int,
  y: Int,
  z: Int,
) {
  require x == 2 * (tree.trunk.x - spot.x) and y == 2 * (tree.trunk.y - spot.y)
  require z == 2 * (tree.height - height) - tree.spread

  spec length = ray.across * ray.across + ray.along * ray.along + ray.up * ray.up
  spec toward = x * ray.across + y * ray.along + z * ray.up
  spec distance = x * x + y * y + z * z
  spec radius = tree.spread * tree.spread
  spec (miss_x, miss_y) = (y * ray.up - z * ray.along, z * ray.across - x * ray.up)
  spec miss_z = x * ray.along - y * ray.across
  spec miss = miss_x * miss_x + miss_y * miss_y + miss_z * miss_z
  claim passes_through(tree, spot, height, ray)
    == if toward <= 0 { distance < radius } else { miss < radius * length }

  // This is Lagrange's identity.
  prove miss == length * distance - toward * toward
  prove every out: Stretch {
    is_in_crown(tree, spot, height, ray, out) == is_inside(length, toward, distance, radius, out)
  }

  the_least_is_at_the_vertex(length, toward, distance, radius)
}

// The same as `is_in_crown`, as a quadratic in how far out the place is.
spec fn is_inside(length: Int, toward: Int, distance: Int, radius: Int, out: Stretch) -> Bool {
  (steps, parts) = (2 * out.steps, out.parts)
  steps >= 0
    and parts > 0
    and length * steps * steps - 2 * toward * steps * parts + distance * parts * parts
      < radius * parts * parts
}

proof fn the_least_is_at_the_vertex(length: Int, toward: Int, distance: Int, radius: Int) {
  require length >= 0 and (toward == 0 or length > 0)

  spec is_hit = if toward <= 0 {
    distance < radius
  } else {
    length * distance - toward * toward < radius * length
  }

  claim is_hit == any out: Stretch { is_inside(length, toward, distance, radius, out) }

  prove every out: Stretch {
    if is_inside(length, toward, distance, radius, out) { is_hit }
  } by {
    no_place_is_nearer(length, toward, distance, radius, 2 * out.steps, out.parts)
  }

  spec nearest = if toward <= 0 {
    Stretch { steps: 0, parts: 1 }
  } else {
    Stretch { steps: toward, parts: 2 * length }
  }

  if is_hit {
    if toward > 0 {
      scaling_up(length * distance - toward * toward, radius * length, 4 * length)
    }

    prove is_inside(length, toward, distance, radius, nearest)
  }
}

proof fn no_place_is_nearer(
  length: Int,
  toward: Int,
  distance: Int,
  radius: Int,
  steps: Int,
  parts: Int,
) {
  require length >= 0 and (toward == 0 or length > 0) and steps >= 0 and parts > 0

  spec squared = length * steps * steps - 2 * toward * steps * parts + distance * parts * parts

  require squared < radius * parts * parts

  claim if toward <= 0 {
    distance < radius
  } else {
    length * distance - toward * toward < radius * length
  }

  // Completing the square shows that no place is nearer than the one where `past` is 0.
  if toward > 0 {
    spec past = length * steps - toward * parts
    scaling_up(squared, radius * parts * parts, length)
    prove squared * length == past * past + (length * distance - toward * toward) * (parts * parts)
    prove past * past >= 0
  }
}

proof fn scaling_up(a: Int, b: Int, factor: Int) {
  require factor > 0
  claim (a < b) == (a * factor < b * factor)
}

pub proof fn rounding_down_shrinks_a_square(exact: Int) {
  claim 1_000_000 * ((exact / 1000) * (exact / 1000)) <= exact * exact
}

// Along one axis, a ray that starts `offset` from the trunk never comes within the tree's spread
// while it's lower than the top.
pub spec fn stays_clear(offset: Int, speed: Int, up: Int, tree: Tree) -> Bool {
  closing = if offset >= 0 { speed } else { -speed }
  twice_the_gap = 2 * offset.abs() - tree.spread
  twice_the_gap >= 0 and (closing <= 0 or twice_the_gap * up >= 2 * tree.height * closing)
}

pub proof fn a_crown_is_inside_its_column(tree: Tree, spot: Point, ray: Ray) {
  spec (across, along) = (tree.trunk.x - spot.x, tree.trunk.y - spot.y)
  spec is_near = not stays_clear(across, ray.across, ray.up, tree)
    and not stays_clear(along, ray.along, ray.up, tree)
    and 2 * (across * ray.along - along * ray.across).abs()
      <= tree.spread * (Int(ray.across).abs() + Int(ray.along).abs())
  claim every height: Elevation {
    every out: Stretch {
      if is_in_crown(tree, spot, height, ray, out) { is_near }
    }
  } by {
    a_place_in_a_crown_is_in_its_column(tree, spot, height, ray, out)
  }
}

proof fn a_place_in_a_crown_is_in_its_column(
  tree: Tree,
  spot: Point,
  height: Elevation,
  ray: Ray,
  out: Stretch,
) {
  require is_in_crown(tree, spot, height, ray, out)

  spec (across, along) = (tree.trunk.x - spot.x, tree.trunk.y - spot.y)
  claim not stays_clear(across, ray.across, ray.up, tree)
  claim not stays_clear(along, ray.along, ray.up, tree)
  claim 2 * (across * ray.along - along * ray.across).abs()
    <= tree.spread * (Int(ray.across).abs() + Int(ray.along).abs())

  spec (steps, parts) = (out.steps, out.parts)
  spec (x, y) = (2 * (ray.across * steps - across * parts), 2 * (ray.along * steps - along * parts))
  spec z = 2 * (height * parts + ray.up * steps) - (2 * tree.height - tree.spread) * parts
  spec radius = tree.spread * parts
  a_ball_is_inside_its_cube(x, y, z, radius)
  reaching_the_column(across, ray.across, ray.up, tree, steps, parts)
  reaching_the_column(along, ray.along, ray.up, tree, steps, parts)

  spec aside = across * ray.along - along * ray.across

  // How far the ray passes to one side is made of two products, and the cube bounds both.
  prove 2 * aside * parts == y * ray.across - x * ray.along
  bounding_a_product(y, radius, ray.across)
  bounding_a_product(x, radius, ray.along)
  spec widest = tree.spread * (Int(ray.across).abs() + Int(ray.along).abs())
  scaling_up(widest, 2 * aside, parts)
}

proof fn a_ball_is_inside_its_cube(x: Int, y: Int, z: Int, radius: Int) {
  require radius >= 0 and x * x + y * y + z * z < radius * radius
  claim -radius < x < radius and -radius < y < radius and z < radius
}

proof fn reaching_the_column(offset: Int, speed: Int, up: Int, tree: Tree, steps: Int, parts: Int) {
  require steps >= 0 and parts > 0 and up * steps < tree.height * parts
  require -tree.spread * parts < 2 * (speed * steps - offset * parts) < tree.spread * parts
  claim not stays_clear(offset, speed, up, tree)
}

proof fn bounding_a_product(value: Int, bound: Int, factor: Int) {
  require -bound < value < bound
  claim -bound * factor.abs() <= value * factor <= bound * factor.abs()
}
