// How much direct sun reaches a spot on the floor, or a place in the air above it.
import time { Month }
import ./courtyard { Courtyard, Height, Wall }
import ./floor { Elevation, Point }
import ./proof/light_spec {
  crosses, gets_over_the_walls, is_on_the_floor, passes_through, sees_the_sun, top_of,
}
import ./proof/wall_lemmas { clears, comes_first }
import ./sky { Ray, RayPart, Season, day_of_rays, is_winter, minutes_per_step, summer_months }
import ./trees { Tree }

pub type Minutes = Int where 0 <= it <= 1440

// How fast a ray closes on a wall. It's positive just when the sun is behind that wall.
pub fn approach(ray: Ray, wall: Wall) -> RayPart {
  match wall {
    :far => -ray.along
    :right => ray.across
    :near => ray.along
    :left => -ray.across
  }
}

// The first wall that a ray from `spot` comes to. A ray that goes straight into a corner meets two,
// and has to clear the higher.
pub fn wall_ahead(yard: Courtyard, spot: Point, ray: Ray) -> Wall {
  claim if is_on_the_floor(yard, spot) and (ray.across != 0 or ray.along != 0) {
    crosses(yard, result, spot, ray) and every other: Wall {
      if crosses(yard, other, spot, ray) { top_of(yard, other) <= top_of(yard, result) }
    }
  }

  // The same, as sums, which also holds at the foot of a wall.
  claim if ray.across != 0 or ray.along != 0 {
    comes_first(yard, result, spot, ray) and every other: Wall {
      if comes_first(yard, other, spot, ray) { yard.height(other) <= yard.height(result) }
    }
  }

  proof wall_lemmas.a_ray_meets_the_walls_that_come_first(yard, spot, 0, ray)
  side: Wall = if ray.across > 0 { :right } else { :left }
  end: Wall = if ray.along > 0 { :near } else { :far }
  if ray.along == 0 { return side }
  if ray.across == 0 { return end }

  // These are the times to reach each wall, multiplied out so that nothing is rounded.
  to_side = yard.gap_to(side, spot) * approach(ray, end)
  to_end = yard.gap_to(end, spot) * approach(ray, side)
  if to_side < to_end or (to_side == to_end and yard.height(side) > yard.height(end)) {
    side
  } else {
    end
  }
}

// A ray gets out if it has risen to the top of the wall by the time that it gets there.
pub fn clears_walls(yard: Courtyard, spot: Point, ray: Ray, height: Elevation = 0) -> Bool {
  claim if is_on_the_floor(yard, spot) { result == gets_over_the_walls(yard, spot, height, ray) }

  // The same, as sums, for any point at all.
  claim result
    == (ray.up > 0 and every first: Wall {
      if comes_first(yard, first, spot, ray) { clears(yard, first, spot, height, ray) }
    })

  if ray.up <= 0 { return false }
  wall = wall_ahead(yard, spot, ray)
  proof wall_lemmas.a_ray_meets_the_walls_that_come_first(yard, spot, height, ray)
  proof wall_lemmas.clearing_the_higher_clears_both(yard, wall, spot, height, ray)
  yard.gap_to(wall, spot) * ray.up >= (Int(yard.height(wall)) - height) * approach(ray, wall)
}

// `crowns` are the trees that are in leaf.
pub fn is_lit(
  yard: Courtyard,
  crowns: [Tree],
  spot: Point,
  ray: Ray,
  height: Elevation = 0,
) -> Bool {
  claim if is_on_the_floor(yard, spot) { result == sees_the_sun(yard, crowns, spot, height, ray) }

  clears_walls(yard, spot, ray, height) and not is_blocked(crowns, spot, ray, height)
}

// This runs millions of times, and in JavaScript a loop is much quicker than `any`.
fn is_blocked(crowns: [Tree], spot: Point, ray: Ray, height: Elevation) -> Bool {
  claim result == any tree in crowns { passes_through(tree, spot, height, ray) }
  claim never panics

  for tree in crowns {
    if tree.blocks(spot, ray, height) { return true }
  }

  false
}

pub fn is_in_leaf(tree: Tree, yard: Courtyard, month: Month) -> Bool {
  tree.is_evergreen or not is_winter(month, yard.location.latitude)
}

pub fn in_leaf(trees: [Tree], yard: Courtyard, month: Month) -> List<Tree> {
  trees.filter(tree => is_in_leaf(tree, yard, month))
}

// Those of her own trees that cast shade in a month.
pub fn crowns_in(yard: Courtyard, month: Month) -> List<Tree> {
  in_leaf(yard.own_trees(), yard, month)
}

// A ray that reaches this place today also misses the planned trees that are in leaf.
pub spec fn gets_through(
  yard: Courtyard,
  planned: [Tree],
  month: Month,
  spot: Point,
  height: Elevation,
  ray: Ray,
) -> Bool {
  is_lit(yard, crowns_in(yard, month), spot, ray, height) and every tree in planned {
    not (is_in_leaf(tree, yard, month) and passes_through(tree, spot, height, ray))
  }
}

// The sun's track through one day, as a courtyard sees it. It doesn't depend on the walls, so it's
// worked out once and used for every spot.
pub type Day { pub readonly month: Month, pub readonly rays: List<Ray> }
  where rays.size == sky.steps_per_day

pub fn day_for_month(yard: Courtyard, month: Month) -> Day {
  Day { month, rays: day_of_rays(month, yard.location.latitude, yard.bearing) }
}

pub fn day_for_season(yard: Courtyard, season: Season) -> Day {
  day_for_month(yard, season.month(yard.location.latitude))
}

// Every figure for hours of sun that the page shows or uses is this one, or is proved equal to it.
pub fn sun_minutes(
  yard: Courtyard,
  spot: Point,
  day: Day,
  height: Elevation = 0,
  planned: [Tree] = [],
) -> Minutes {
  claim result
    == 6 * day.rays.count(ray => gets_through(yard, planned, day.month, spot, height, ray))
  claim if is_on_the_floor(yard, spot) and planned.is_empty() {
    result
      == 6
        * day.rays.count(ray => sees_the_sun(yard, crowns_in(yard, day.month), spot, height, ray))
  }

  claim never panics

  (own, grown) = (crowns_in(yard, day.month), in_leaf(planned, yard, day.month))
  var steps = 0
  for ray in day.rays {
    if is_lit(yard, own, spot, ray, height) and not is_blocked(grown, spot, ray, height) {
      steps += 1
    }
  }

  steps * minutes_per_step
}

// Today's sun at several heights above a spot. Each ray's wall is found just once, and so is
// whether it comes near a crown, which is what makes a survey quick.
fn sun_minutes_at(heights: [Elevation], yard: Courtyard, spot: Point, day: Day) -> List<Minutes> {
  claim result.size == heights.size
  claim every level, height in heights { result[level] == sun_minutes(yard, spot, day, height) }

  crowns = crowns_in(yard, day.month)
  var minutes = List.filled(heights.size, Minutes(0))
  for step, ray in day.rays {
    invariant minutes.size == heights.size and every level, height in heights {
      minutes[level] == 6 * day.rays[..step].count(it => is_lit(yard, crowns, spot, it, height))
    }

    if ray.up <= 0 { continue }
    wall = wall_ahead(yard, spot, ray)
    closing = approach(ray, wall)
    shortfall = yard.height(wall) * closing - yard.gap_to(wall, spot) * ray.up
    var is_near_a_crown = false
    for tree in crowns {
      is_near_a_crown = is_near_a_crown or tree.could_block(spot, ray)
    }

    prove every height in heights {
      is_lit(yard, crowns, spot, ray, height)
        == (height * closing >= shortfall
          and not (is_near_a_crown and is_blocked(crowns, spot, ray, height)))
    }

    for level, height in heights {
      if height * closing >= shortfall
          and not (is_near_a_crown and is_blocked(crowns, spot, ray, height)) {
        minutes[level] += minutes_per_step
      }
    }
  }

  minutes
}

// The days that a plant is judged on: one for its winter, and three for its summer.
pub type FourDays {
  pub readonly winter: Day,
  pub readonly early: Day,
  pub readonly middle: Day,
  pub readonly late: Day,
}

pub fn FourDays.new(yard: Courtyard) -> FourDays {
  (early, middle, late) = summer_months(yard.location.latitude)
  FourDays {
    winter: day_for_season(yard, :winter),
    early: day_for_month(yard, early),
    middle: day_for_month(yard, middle),
    late: day_for_month(yard, late),
  }
}

// The sun on a season's dimmest day, and on its brightest.
pub data SunRange { least: Minutes, most: Minutes }

pub data Exposure { winter: Minutes, summer: SunRange }

pub fn exposure(
  yard: Courtyard,
  spot: Point,
  days: FourDays,
  height: Elevation = 0,
  planned: [Tree] = [],
) -> Exposure {
  exposure_of(
    sun_minutes(yard, spot, days.winter, height, planned),
    sun_minutes(yard, spot, days.early, height, planned),
    sun_minutes(yard, spot, days.middle, height, planned),
    sun_minutes(yard, spot, days.late, height, planned),
  )
}

pub fn exposures_at(
  heights: [Elevation],
  yard: Courtyard,
  spot: Point,
  days: FourDays,
) -> List<Exposure> {
  claim result.size == heights.size
  claim every level, height in heights { result[level] == exposure(yard, spot, days, height) }

  winter = sun_minutes_at(heights, yard, spot, days.winter)
  early = sun_minutes_at(heights, yard, spot, days.early)
  middle = sun_minutes_at(heights, yard, spot, days.middle)
  late = sun_minutes_at(heights, yard, spot, days.late)
  List.filled_by(
    heights.size,
    level => exposure_of(winter[level], early[level], middle[level], late[level]),
  )
}

fn exposure_of(winter: Minutes, early: Minutes, middle: Minutes, late: Minutes) -> Exposure {
  Exposure {
    winter,
    summer: SunRange { least: min(early, min(middle, late)), most: max(early, max(middle, late)) },
  }
}

// Whether a tree's crown blocks any sun that the walls let through on one of the four days. That
// counts even if another crown is in the way too.
pub fn takes_sun(
  tree: Tree,
  yard: Courtyard,
  spot: Point,
  days: FourDays,
  height: Elevation,
) -> Bool {
  takes_sun_on(days.winter, tree, yard, spot, height)
    or takes_sun_on(days.early, tree, yard, spot, height)
    or takes_sun_on(days.middle, tree, yard, spot, height)
    or takes_sun_on(days.late, tree, yard, spot, height)
}

fn takes_sun_on(day: Day, tree: Tree, yard: Courtyard, spot: Point, height: Elevation) -> Bool {
  is_in_leaf(tree, yard, day.month)
    and day.rays.any(
      ray => clears_walls(yard, spot, ray, height) and tree.blocks(spot, ray, height)
    )
}

pub proof fn raising_a_wall_never_adds_sun(
  yard: Courtyard,
  wall: Wall,
  top: Height,
  planned: [Tree],
  spot: Point,
  height: Elevation,
  month: Month,
) {
  require top >= yard.height(wall)

  spec raised = yard.with_height(wall, top)
  claim every ray: Ray {
    if is_lit(raised, crowns_in(raised, month), spot, ray, height) {
      is_lit(yard, crowns_in(yard, month), spot, ray, height)
    }
  }

  claim sun_minutes(raised, spot, day_for_month(raised, month), height, planned)
    <= sun_minutes(yard, spot, day_for_month(yard, month), height, planned)
}

// `wooded` has all of her trees and maybe others, and `more` does the same for the planned ones.
pub proof fn adding_a_tree_never_adds_sun(
  yard: Courtyard,
  planned: [Tree],
  wooded: Courtyard,
  more: [Tree],
  spot: Point,
  height: Elevation,
  month: Month,
) {
  require identical(wooded, Courtyard { ..yard, trees: wooded.trees })
  require every tree in yard.trees { wooded.trees.has(tree) }
  require every tree in planned { more.has(tree) }

  claim sun_minutes(wooded, spot, day_for_month(wooded, month), height, more)
    <= sun_minutes(yard, spot, day_for_month(yard, month), height, planned)

  prove every tree in yard.trees { wooded.own_trees().has(yard.standing(tree)) }
  prove every tree in crowns_in(yard, month) { crowns_in(wooded, month).has(tree) }
  prove every ray: Ray {
    if gets_through(wooded, more, month, spot, height, ray) {
      gets_through(yard, planned, month, spot, height, ray)
    }
  }
}
