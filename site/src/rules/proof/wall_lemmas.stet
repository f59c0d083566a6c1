// The steps from the walls as light_spec.stet describes them to the sums that light.stet does.
import ../courtyard { Courtyard, Wall }
import ../floor { Elevation, Point }
import ../light { approach }
import ../sky { Ray }
import ./light_spec { Stretch, crosses, is_on_the_floor, is_over, is_stopped_by }

// A ray is heading for this wall, and reaches no other sooner.
pub spec fn comes_first(yard: Courtyard, wall: Wall, spot: Point, ray: Ray) -> Bool {
  approach(ray, wall) > 0 and every other: Wall {
    if approach(ray, other) > 0 {
      yard.gap_to(wall, spot) * approach(ray, other)
        <= yard.gap_to(other, spot) * approach(ray, wall)
    }
  }
}

pub spec fn clears(yard: Courtyard, wall: Wall, spot: Point, height: Int, ray: Ray) -> Bool {
  yard.gap_to(wall, spot) * ray.up >= (yard.height(wall) - height) * approach(ray, wall)
}

pub proof fn a_ray_meets_the_walls_that_come_first(
  yard: Courtyard,
  spot: Point,
  height: Elevation,
  ray: Ray,
) {
  claim every wall: Wall {
    if is_on_the_floor(yard, spot) {
      crosses(yard, wall, spot, ray) == comes_first(yard, wall, spot, ray)
        and is_stopped_by(yard, wall, spot, height, ray)
          == (comes_first(yard, wall, spot, ray) and not clears(yard, wall, spot, height, ray))
    }
  } by {
    a_ray_meets_the_wall_that_comes_first(yard, wall, spot, height, ray)
  }
}

pub proof fn clearing_the_higher_clears_both(
  yard: Courtyard,
  higher: Wall,
  spot: Point,
  height: Elevation,
  ray: Ray,
) {
  claim every lower: Wall {
    if comes_first(yard, higher, spot, ray)
        and comes_first(yard, lower, spot, ray)
        and yard.height(lower) <= yard.height(higher)
        and clears(yard, higher, spot, height, ray) {
      clears(yard, lower, spot, height, ray)
    }
  }
}

proof fn a_ray_meets_the_wall_that_comes_first(
  yard: Courtyard,
  wall: Wall,
  spot: Point,
  height: Elevation,
  ray: Ray,
) {
  require is_on_the_floor(yard, spot)

  spec (gap, speed) = (yard.gap_to(wall, spot), approach(ray, wall))
  claim crosses(yard, wall, spot, ray) == comes_first(yard, wall, spot, ray)
  claim is_stopped_by(yard, wall, spot, height, ray)
    == (comes_first(yard, wall, spot, ray) and not clears(yard, wall, spot, height, ray))

  // The ray is over the wall's foot once it has closed the gap.
  prove if comes_first(yard, wall, spot, ray) {
    is_over(yard, wall, spot, ray, Stretch { steps: gap, parts: speed })
  }
}
