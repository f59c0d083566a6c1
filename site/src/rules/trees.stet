// A full-grown tree, whether it's hers or planned: the shade that it casts and the room it takes.
import json { Json }
import ./floor { Circle, Distance, Elevation, Point }
import ./proof/crown_lemmas { stays_clear }
import ./proof/light_spec { passes_through }
import ./sky { Ray, RayPart }

pub const lowest_tree = 200
pub const highest_tree = 1500
pub const narrowest_tree = 100
pub const widest_tree = 800

// Low plants may stand under a crown that starts this high, if they keep this far from the trunk.
const headroom = 150
const trunk_clearance = 30

pub type TreeHeight = Int where lowest_tree <= it <= highest_tree
pub type TreeSpread = Int where narrowest_tree <= it <= widest_tree

// Its crown is a ball as wide as its spread, with its top at its height.
pub data Tree is Json { trunk: Point, height: TreeHeight, spread: TreeSpread, is_evergreen: Bool }
  where spread <= height

// A quick test that rules out most rays, from any height above `spot`. It's false if the ray keeps
// out of the square column round the crown, or has risen above the tree before it gets there.
pub fn Tree.could_block(self, spot: Point, ray: Ray) -> Bool {
  claim result or every height: Elevation { not passes_through(self, spot, height, ray) }

  proof crown_lemmas.a_crown_is_inside_its_column(self, spot, ray)
  if @is_out_of_reach(@trunk.x, spot.x, ray.across, ray.up)
      or @is_out_of_reach(@trunk.y, spot.y, ray.along, ray.up) {
    return false
  }

  aside = (Int(@trunk.x) - spot.x) * ray.along - (Int(@trunk.y) - spot.y) * ray.across
  2 * aside.abs() <= @spread * (Int(ray.across).abs() + Int(ray.along).abs())
}

// This looks along one of the floor's two axes, on which the ray moves at `speed`.
fn Tree.is_out_of_reach(
  self,
  trunk: Distance,
  spot: Distance,
  speed: RayPart,
  up: RayPart,
) -> Bool {
  claim result == stays_clear(trunk - spot, speed, up, self)

  (distance, closing) = if trunk >= spot {
    (Int(trunk) - spot, Int(speed))
  } else {
    (Int(spot) - trunk, -Int(speed))
  }

  twice_the_gap = 2 * distance - @spread
  twice_the_gap >= 0 and (closing <= 0 or twice_the_gap * up >= 2 * Int(@height) * closing)
}

// Whether the crown is in the way of a ray from `height` above `spot`.
pub fn Tree.blocks(self, spot: Point, ray: Ray, height: Elevation) -> Bool {
  claim result == passes_through(self, spot, height, ray)
  claim never panics

  if not @could_block(spot, ray) { return false }

  // This is the way to the crown's middle. It's doubled, so that the spread stands for the radius,
  // and an odd one isn't rounded.
  x = 2 * (Int(@trunk.x) - spot.x)
  y = 2 * (Int(@trunk.y) - spot.y)
  z = 2 * (Int(@height) - height) - @spread
  proof crown_lemmas.the_nearest_place_decides(self, spot, height, ray, x, y, z)

  // A ray that's heading away from the middle is only blocked if it starts inside the crown.
  squared_radius = Int(@spread) * @spread
  if x * ray.across + y * ray.along + z * ray.up <= 0 {
    return x * x + y * y + z * z < squared_radius
  }

  // The cross product of that way and the ray is as long as the ray, times how far it misses by.
  miss_x = y * ray.up - z * ray.along
  miss_y = z * ray.across - x * ray.up
  miss_z = x * ray.along - y * ray.across
  limit = squared_radius * ray.squared_length()

  // A rough sum goes first, since a wide miss would overflow into JavaScript's slow BigInts.
  (rough_x, rough_y, rough_z) = (miss_x / 1000, miss_y / 1000, miss_z / 1000)
  proof {
    crown_lemmas.rounding_down_shrinks_a_square(miss_x)
    crown_lemmas.rounding_down_shrinks_a_square(miss_y)
    crown_lemmas.rounding_down_shrinks_a_square(miss_z)
  }

  rough_x * rough_x + rough_y * rough_y + rough_z * rough_z <= limit / 1_000_000
    and miss_x * miss_x + miss_y * miss_y + miss_z * miss_z < limit
}

// Whether a plant that covers `canopy` would be in the room that the tree takes.
pub fn Tree.crowds(self, canopy: Circle, is_low: Bool) -> Bool {
  taken = if is_low and @height - @spread >= headroom { 2 * trunk_clearance } else { Int(@spread) }
  reach = taken + 2 * Int(canopy.radius)
  4 * @trunk.squared_distance(canopy.center) < reach * reach
}
