// Where a wall's shadow falls on the floor, and which wall's is best to measure.
import ./courtyard { Courtyard, Wall }
import ./floor { Point }
import ./light { approach, clears_walls, wall_ahead }
import ./sky { Ray }

// A length that she measures may be this many centimeters out.
pub const tape_error = 10

// A shadow that's shorter than this would fit walls of very different heights.
pub const shortest_check = 50

// How far out a wall's shadow would reach on a floor that had no end. It's 0 for a sunlit wall.
pub fn shadow_reach(yard: Courtyard, wall: Wall, ray: Ray) -> Int {
  require ray.up > 0

  // It's the first whole centimeter from which the ray gets over the wall.
  spec needed = yard.height(wall) * approach(ray, wall)
  claim result >= 0 and result * ray.up >= needed
  claim result == 0 or (result - 1) * ray.up < needed

  (yard.height(wall) * max(0, approach(ray, wall))).ceil_div(ray.up)
}

// The shadow that she's asked to measure is the one that the hours of sun are counted from.
pub proof fn the_shadow_is_the_unlit_floor(yard: Courtyard, spot: Point, ray: Ray) {
  require ray.up > 0 and spot.x <= yard.width and spot.y <= yard.depth

  spec wall = wall_ahead(yard, spot, ray)
  claim clears_walls(yard, spot, ray) == (yard.gap_to(wall, spot) >= shadow_reach(yard, wall, ray))
}

// The wall whose shadow is best to measure, if any could be a check. A long edge is easy to find,
// and one that's far out says the most about the wall's height.
pub fn easiest_wall(yard: Courtyard, ray: Ray) -> Wall? {
  claim (result is none)
    == (ray.up <= 0 or every wall: Wall {
      not casts_an_edge(yard, wall, ray) or shadow_reach(yard, wall, ray) < 50
    })

  // She's never sent to a shadow that would be too short to count.
  claim if result is some(chosen) { ray.up > 0 and shadow_reach(yard, chosen, ray) >= 50 }

  // She's never sent to a sliver of shade, or a scrap of an edge, when there's a better one.
  claim if result is some(chosen) {
    ray.up > 0 and casts_an_edge(yard, chosen, ray) and every size: Int {
      if any wall: Wall { has_edge_of(size, yard, wall, ray) } {
        has_edge_of(size, yard, chosen, ray)
      }
    }
  }

  if ray.up <= 0 { return none }
  Wall.all
    .filter(
      wall => casts_an_edge(yard, wall, ray) and shadow_reach(yard, wall, ray) >= shortest_check
    )
    .max_by(wall => min(shadow_reach(yard, wall, ray), edge_length(yard, wall, ray)))
}

// Whether a wall's shadow counts, and has an edge that's at least this long and this far out.
spec fn has_edge_of(size: Int, yard: Courtyard, wall: Wall, ray: Ray) -> Bool {
  ray.up > 0
    and casts_an_edge(yard, wall, ray)
    and shadow_reach(yard, wall, ray) >= max(size, 50)
    and edge_length(yard, wall, ray) >= size
}

pub fn any_edge_on_floor(yard: Courtyard, ray: Ray) -> Bool {
  ray.up > 0 and Wall.all.any(wall => casts_an_edge(yard, wall, ray))
}

// A shadow's edge can miss the floor by passing the opposite wall, or by sliding past a side wall.
pub fn casts_an_edge(yard: Courtyard, wall: Wall, ray: Ray) -> Bool {
  require ray.up > 0

  claim {
    (length, span, sideways) = match wall {
      :far | :near => (yard.width, yard.depth, ray.across)
      :left | :right => (yard.depth, yard.width, ray.along)
    }

    result
      == (0 < shadow_reach(yard, wall, ray) < span
        and yard.height(wall) * sideways.abs() < (length - 10) * ray.up)
  }

  0 < shadow_reach(yard, wall, ray) < yard.span_from(wall)
    and edge_length(yard, wall, ray) > tape_error
}

// A slanting sun slides the edge along its wall, and this much is left between the side walls.
fn edge_length(yard: Courtyard, wall: Wall, ray: Ray) -> Int {
  require ray.up > 0

  sideways = if wall is :far | :near { ray.across } else { ray.along }
  yard.length(wall) - yard.height(wall) * Int(sideways).abs() / ray.up
}

// What she should have measured if her answers are right. A shadow that has no edge on the floor
// counts as reaching right across it. It's none if the sun was down.
pub fn expected_reach(yard: Courtyard, wall: Wall, ray: Ray) -> Int? {
  if ray.up <= 0 { return none }
  reach = shadow_reach(yard, wall, ray)
  if reach == 0 or casts_an_edge(yard, wall, ray) { reach } else { yard.span_from(wall) }
}
