// What README.md promises of every plan, worded from the answers that the owner gave. The spec
// functions here call none of the code that they judge, and spell out their own figures, so that
// one slip can't change both. Don't merge them with that code. They do take the sample list's
// figures and the sun's track as given.
import time { Month }
import ../courtyard { Courtyard, Door }
import ../floor { Point }
import ../light { crowns_in, day_for_month, sun_minutes }
import ../plan { Plan, Planting, blocks_a_door, crowds_her_trees, has_right_light }
import ../plants { Hours, Plant, light_needs }
import ../sky { Ray, day_of_rays }
import ../trees { Tree }
import ./floor_spec { Speck }
import ./light_spec { gets_over_the_walls, is_on_the_floor, passes_through }
import ./plan_spec { grown_minutes, is_starved }

spec fn is_under_leaves(planting: Planting, speck: Speck) -> Bool {
  speck.is_within(planting.plant.spread / 2, planting.spot.x, planting.spot.y)
}

// A seat is 1.4 m across. It's where she put it, or as near as the walls now allow.
spec fn is_under_a_seat(yard: Courtyard, speck: Speck) -> Bool {
  any seat in yard.seats {
    speck.is_within(
      70,
      max(70, min(seat.x, yard.width - 70)),
      max(70, min(seat.y, yard.depth - 70)),
    )
  }
}

// The fountain is 1.2 m across.
spec fn is_under_the_fountain(yard: Courtyard, speck: Speck) -> Bool {
  yard.has_fountain and speck.is_within(60, yard.width / 2, yard.depth / 2)
}

pub proof fn no_plant_overlaps_anything(plan: Plan, speck: Speck) {
  claim every index, planting in plan.plantings {
    if is_under_leaves(planting, speck) {
      not is_under_a_seat(plan.yard, speck)
        and not is_under_the_fountain(plan.yard, speck)
        and every other_index, other in plan.plantings {
          other_index == index or not is_under_leaves(other, speck)
        }
    }
  }
}

// A door is where she put it, unless that's past the end of its wall, and then it's at that end.
// Its doorway is the 1.2 m in front of it.
spec fn is_in_doorway(yard: Courtyard, door: Door, speck: Speck) -> Bool {
  (x, y, parts) = (speck.x, speck.y, speck.parts)
  (wall_length, along, out) = match door.wall {
    :far => (yard.width, x, y)
    :near => (yard.width, x, yard.depth * parts - y)
    :left => (yard.depth, y, x)
    :right => (yard.depth, y, yard.width * parts - x)
  }

  end = min(door.offset + door.width, wall_length)
  (end - door.width) * parts <= along <= end * parts and 0 <= out <= 120 * parts
}

pub proof fn no_plant_grows_into_a_doorway(plan: Plan, speck: Speck) {
  claim every planting in plan.plantings {
    every door in plan.yard.doors {
      not (is_in_doorway(plan.yard, door, speck) and is_under_leaves(planting, speck))
    }
  }

  prove every planting in plan.plantings { not grows_into_a_doorway(plan.yard, planting) } by {
    blocked_doors_are_found(plan.yard, planting)
  }
}

spec fn grows_into_a_doorway(yard: Courtyard, planting: Planting) -> Bool {
  any door in yard.doors {
    any speck: Speck {
      is_in_doorway(yard, door, speck) and is_under_leaves(planting, speck)
    }
  }
}

proof fn blocked_doors_are_found(yard: Courtyard, planting: Planting) {
  claim blocks_a_door(yard, planting) == grows_into_a_doorway(yard, planting)

  prove every door in yard.doors {
    every speck: Speck {
      is_in_doorway(yard, door, speck) == speck.is_in(yard.doorway(door))
    }
  }
}

// A plant's leaves stay off all four walls. A climber's stay off three, and it's planted within
// 40 cm of the fourth, which is at least 1.8 m high.
spec fn stands_between_the_walls(yard: Courtyard, planting: Planting) -> Bool {
  (x, y, radius) = (planting.spot.x, planting.spot.y, planting.plant.spread / 2)
  (far, right, near, left) = (y, yard.width - x, yard.depth - y, x)
  touched = [far, right, near, left].count(gap => gap < radius)
  if planting.plant.form != :climber { return touched == 0 }
  touched == 1
    and (can_climb(far, yard.heights.far)
      or can_climb(right, yard.heights.right)
      or can_climb(near, yard.heights.near)
      or can_climb(left, yard.heights.left))
}

spec fn can_climb(gap: Int, height: Int) -> Bool { 0 < gap <= 40 and height >= 180 }

pub proof fn every_plant_stands_between_the_walls(plan: Plan) {
  claim every planting in plan.plantings { stands_between_the_walls(plan.yard, planting) }

  // Nothing is planted in a wall, or in the street.
  claim every planting in plan.plantings { is_on_the_floor(plan.yard, planting.spot) }
}

// A tree of hers is where she put it, or as near as it can be with its trunk 30 cm from the walls.
spec fn as_it_stands(yard: Courtyard, tree: Tree) -> Tree {
  trunk = Point {
    x: max(30, min(tree.trunk.x, yard.width - 30)),
    y: max(30, min(tree.trunk.y, yard.depth - 30)),
  }

  Tree { ..tree, trunk }
}

// It takes all the floor under its crown. But if that starts 1.5 m up or more, it takes only the
// 30 cm round the middle of its trunk from a shrub or a pot plant.
spec fn is_in_its_room(tree: Tree, plant: Plant, speck: Speck) -> Bool {
  if plant.form is :shrub | :pot and tree.height - tree.spread >= 150 {
    speck.is_within(30, tree.trunk.x, tree.trunk.y)
  } else {
    speck.is_within_half(tree.spread, tree.trunk.x, tree.trunk.y)
  }
}

spec fn is_taken_by_her_tree(yard: Courtyard, plant: Plant, speck: Speck) -> Bool {
  any tree in yard.trees { is_in_its_room(as_it_stands(yard, tree), plant, speck) }
}

pub proof fn nothing_is_planted_in_her_trees_room(plan: Plan, speck: Speck) {
  claim every planting in plan.plantings {
    not (is_under_leaves(planting, speck)
      and is_taken_by_her_tree(plan.yard, planting.plant, speck))
  } by {
    crowded_trees_are_found(plan.yard, planting)
  }
}

proof fn crowded_trees_are_found(yard: Courtyard, planting: Planting) {
  claim crowds_her_trees(yard, planting) == any speck: Speck {
    is_under_leaves(planting, speck) and is_taken_by_her_tree(yard, planting.plant, speck)
  }

  prove every tree in yard.trees {
    yard.standing(tree).crowds(planting.canopy(), planting.plant.form is :shrub | :pot)
      == any speck: Speck {
        is_under_leaves(planting, speck)
          and is_in_its_room(as_it_stands(yard, tree), planting.plant, speck)
      }
  } by {
    a_crowded_tree_is_found(as_it_stands(yard, tree), planting)
  }
}

proof fn a_crowded_tree_is_found(tree: Tree, planting: Planting) {
  spec is_low = planting.plant.form is :shrub | :pot
  claim tree.crowds(planting.canopy(), is_low) == any speck: Speck {
    is_under_leaves(planting, speck) and is_in_its_room(tree, planting.plant, speck)
  }

  spec width = if is_low and tree.height - tree.spread >= 150 { 60 } else { tree.spread }
  floor_spec.circles_meet_if_their_widths_span_the_gap(
    planting.spot, planting.plant.spread, tree.trunk, width,
  )
}

spec fn is_taken(plan: Plan, speck: Speck) -> Bool {
  is_under_a_seat(plan.yard, speck)
    or is_under_the_fountain(plan.yard, speck)
    or any other in plan.plantings { is_under_leaves(other, speck) }
}

// Refusing every plant would keep the promises above, so this says that there's no other reason.
pub proof fn room_is_refused_only_for_cause(plan: Plan, planting: Planting) {
  require stands_between_the_walls(plan.yard, planting)
  require not grows_into_a_doorway(plan.yard, planting)
  require every speck: Speck {
    not (is_under_leaves(planting, speck) and is_taken(plan, speck))
  }

  require every speck: Speck {
    not (is_under_leaves(planting, speck)
      and is_taken_by_her_tree(plan.yard, planting.plant, speck))
  }

  claim plan.has_room_for(planting)

  blocked_doors_are_found(plan.yard, planting)
  crowded_trees_are_found(plan.yard, planting)
  prove every speck: Speck {
    is_under_leaves(planting, speck) == speck.is_under(planting.canopy())
  }

  prove every seat in plan.yard.seats {
    not plan.yard.seat_area(seat).overlaps(planting.canopy())
  } by {
    prove every speck: Speck {
      if speck.is_under(plan.yard.seat_area(seat)) { is_under_a_seat(plan.yard, speck) }
    }
  }

  prove every other in plan.plantings { not other.canopy().overlaps(planting.canopy()) }
}

spec fn height_of_tree(plant: Plant) -> Int {
  if plant is :bitter_orange | :fig | :olive | :loquat { 500 } else { 400 }
}

spec fn height_of_leaves(plant: Plant) -> Int {
  match plant.form {
    :tree => height_of_tree(plant) - plant.spread / 2
    :climber => 180
    :shrub | :pot => 0
  }
}

spec fn is_bare_season(yard: Courtyard, month: Month) -> Bool {
  if yard.location.latitude >= 0 { month == 12 or month <= 2 } else { 6 <= month <= 8 }
}

spec fn is_sunlit(yard: Courtyard, planting: Planting, month: Month, ray: Ray) -> Bool {
  (spot, height) = (planting.spot, height_of_leaves(planting.plant))
  gets_over_the_walls(yard, spot, height, ray) and every tree in yard.trees {
    (is_bare_season(yard, month) and not tree.is_evergreen)
      or not passes_through(as_it_stands(yard, tree), spot, height, ray)
  }
}

// Of the list's trees, only the fig and the pomegranate are ever bare. None shades itself.
spec fn is_behind_a_planned_tree(
  yard: Courtyard,
  planting: Planting,
  plantings: [Planting],
  month: Month,
  ray: Ray,
) -> Bool {
  any other in plantings {
    other != planting and casts_shade_on(planting, other, yard, month, ray)
  }
}

spec fn casts_shade_on(
  planting: Planting,
  other: Planting,
  yard: Courtyard,
  month: Month,
  ray: Ray,
) -> Bool {
  if other.plant.form != :tree { return false }
  is_evergreen = other.plant is not :fig | :pomegranate
  tree = Tree {
    trunk: other.spot,
    height: height_of_tree(other.plant),
    spread: other.plant.spread,
    is_evergreen,
  }

  (is_evergreen or not is_bare_season(yard, month))
    and passes_through(tree, planting.spot, height_of_leaves(planting.plant), ray)
}

// Each of a day's rays stands for six minutes.
spec fn minutes_today(yard: Courtyard, planting: Planting, month: Month) -> Int {
  opaque

  6 * day_of_rays(month, yard.location.latitude, yard.bearing)
    .count(ray => is_sunlit(yard, planting, month, ray))
}

spec fn minutes_when_grown(
  yard: Courtyard,
  planting: Planting,
  plantings: [Planting],
  month: Month,
) -> Int {
  opaque

  6 * day_of_rays(month, yard.location.latitude, yard.bearing).count(ray => {
    is_sunlit(yard, planting, month, ray)
      and not is_behind_a_planned_tree(yard, planting, plantings, month, ray)
  })
}

// It has enough with every tree full-grown, and not too much before the planned ones have grown.
spec fn gets(
  hours: Hours,
  yard: Courtyard,
  planting: Planting,
  plantings: [Planting],
  month: Month,
) -> Bool {
  60 * hours.least <= minutes_when_grown(yard, planting, plantings, month)
    and minutes_today(yard, planting, month) <= 60 * hours.most
}

spec fn neither_starves_nor_scorches(
  yard: Courtyard,
  planting: Planting,
  plantings: [Planting],
) -> Bool {
  wants = light_needs(planting.plant)
  if yard.location.latitude >= 0 {
    gets(wants.winter, yard, planting, plantings, 12)
      and gets(wants.summer, yard, planting, plantings, 6)
      and gets(wants.summer, yard, planting, plantings, 7)
      and gets(wants.summer, yard, planting, plantings, 8)
  } else {
    gets(wants.winter, yard, planting, plantings, 6)
      and gets(wants.summer, yard, planting, plantings, 12)
      and gets(wants.summer, yard, planting, plantings, 1)
      and gets(wants.summer, yard, planting, plantings, 2)
  }
}

pub proof fn every_plant_has_its_light(plan: Plan) {
  claim every planting in plan.plantings {
    neither_starves_nor_scorches(plan.yard, planting, plan.plantings)
  } by {
    every_plant_stands_between_the_walls(plan)
    light_is_refused_only_for_cause(plan.yard, planting, plan.plantings)
  }
}

// As with room, there's no other reason to refuse a spot's light.
pub proof fn light_is_refused_only_for_cause(
  yard: Courtyard,
  planting: Planting,
  plantings: [Planting],
) {
  require is_on_the_floor(yard, planting.spot)
  claim (has_right_light(yard, planting) and not is_starved(yard, planting, plantings))
    == neither_starves_nor_scorches(yard, planting, plantings)

  spec is_north = yard.location.latitude >= 0
  the_hours_are_the_promised_ones(yard, planting, plantings, 6)
  the_hours_are_the_promised_ones(yard, planting, plantings, 12)
  the_hours_are_the_promised_ones(yard, planting, plantings, if is_north { 7 } else { 1 })
  the_hours_are_the_promised_ones(yard, planting, plantings, if is_north { 8 } else { 2 })
}

proof fn the_hours_are_the_promised_ones(
  yard: Courtyard,
  planting: Planting,
  plantings: [Planting],
  month: Month,
) {
  require is_on_the_floor(yard, planting.spot)

  spec (day, height) = (day_for_month(yard, month), planting.plant.light_height())
  claim sun_minutes(yard, planting.spot, day, height) == minutes_today(yard, planting, month)
  claim grown_minutes(yard, planting, plantings, day)
    == minutes_when_grown(yard, planting, plantings, month)
  claim minutes_when_grown(yard, planting, plantings, month) <= minutes_today(yard, planting, month)

  prove every ray: Ray {
    light.is_lit(yard, crowns_in(yard, month), planting.spot, ray, height)
      == is_sunlit(yard, planting, month, ray)
  } by {
    her_trees_shade_is_counted(yard, planting, month, ray)
  }

  prove every ray: Ray {
    every other in plantings {
      plan_spec.is_crown_in_the_way(other, planting, yard, month, ray)
        == (other != planting and casts_shade_on(planting, other, yard, month, ray))
    }
  } by {
    a_planned_trees_shade_is_counted(planting, other, yard, month, ray)
  }
}

proof fn her_trees_shade_is_counted(yard: Courtyard, planting: Planting, month: Month, ray: Ray) {
  require is_on_the_floor(yard, planting.spot)
  claim light.is_lit(
    yard,
    crowns_in(yard, month),
    planting.spot,
    ray,
    planting.plant.light_height(),
  ) == is_sunlit(yard, planting, month, ray)

  prove planting.plant.light_height() == height_of_leaves(planting.plant)
  prove every tree in yard.trees {
    yard.standing(tree) == as_it_stands(yard, tree) and yard.own_trees().has(yard.standing(tree))
  }

  prove every tree in yard.trees {
    if tree.is_evergreen or not is_bare_season(yard, month) {
      crowns_in(yard, month).has(as_it_stands(yard, tree))
    }
  }
}

proof fn a_planned_trees_shade_is_counted(
  planting: Planting,
  other: Planting,
  yard: Courtyard,
  month: Month,
  ray: Ray,
) {
  claim plan_spec.is_crown_in_the_way(other, planting, yard, month, ray)
    == (other != planting and casts_shade_on(planting, other, yard, month, ray))
}
