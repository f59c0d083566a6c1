// What could still go into a plan, at the spots that the adviser tries. These are the words of the
// claims in adviser.stet, ideas.stet, fruit_and_scent.stet and outcomes.stet, and none of it runs.
import ../courtyard { Courtyard }
import ../plan {
  Plan, Planting, blocks_a_door, crowds_her_trees, fits_between_walls, has_right_light,
}
import ../plants { Plant, harvest, scent }
import ../pouring { half_liters_a_week }
import ../survey { Spot }
import ../wishes { Wishes }
import ./plan_spec { is_starved, none_is_starved }

// Whether `Plan.add` would take this planting, and she'd be glad of it.
pub spec fn could_plant(plan: Plan, planting: Planting, wishes: Wishes) -> Bool {
  could_but_for_shade(plan, planting, wishes)
    and none_is_starved(plan.yard, plan.plantings + [planting])
}

// The same, if planned trees cast no shade.
pub spec fn could_but_for_shade(plan: Plan, planting: Planting, wishes: Wishes) -> Bool {
  not plan.plantings.any(other => other.plant == planting.plant)
    and wishes.objection_to(planting.plant) is none
    and plan.can_water(planting.plant)
    and has_right_light(plan.yard, planting)
    and plan.has_room_for(planting)
}

pub spec fn could_add(plan: Plan, plant: Plant, spots: [Spot], wishes: Wishes) -> Bool {
  any spot in spots {
    could_plant(plan, Planting { plant, spot: spot.point }, wishes)
  }
}

// It could go in at some spot, if its own shade did no harm.
pub spec fn has_a_sunny_spot(plan: Plan, plant: Plant, spots: [Spot], wishes: Wishes) -> Bool {
  any spot in spots {
    planting = Planting { plant, spot: spot.point }
    could_but_for_shade(plan, planting, wishes)
      and not is_starved(plan.yard, planting, plan.plantings + [planting])
  }
}

// It would have its light and its room, if these were the only other plants.
pub spec fn fits_beside(others: [Planting], planting: Planting, yard: Courtyard) -> Bool {
  has_right_light(yard, planting)
    and fits_between_walls(yard, planting)
    and not blocks_a_door(yard, planting)
    and not crowds_her_trees(yard, planting)
    and not yard.overlaps_seat_or_fountain(planting.canopy())
    and every other in others { not other.canopy().overlaps(planting.canopy()) }
}

pub spec fn has_fruit(plan: Plan) -> Bool {
  any planting in plan.plantings { harvest(planting.plant) is not none }
}

pub spec fn has_scent(plan: Plan) -> Bool {
  any planting in plan.plantings { scent(planting.plant) != :unscented }
}

pub spec fn could_add_fruit(plan: Plan, spots: [Spot], wishes: Wishes) -> Bool {
  any plant: Plant {
    harvest(plant) is not none and could_add(plan, plant, spots, wishes)
  }
}

pub spec fn could_add_scent(plan: Plan, spots: [Spot], wishes: Wishes) -> Bool {
  any plant: Plant {
    scent(plant) != :unscented and could_add(plan, plant, spots, wishes)
  }
}

// A scented plant at one of the spots, which nothing but shade could keep out.
pub spec fn is_scented_option(
  planting: Planting,
  plan: Plan,
  spots: [Spot],
  wishes: Wishes,
) -> Bool {
  opaque

  scent(planting.plant) != :unscented
    and could_but_for_shade(plan, planting, wishes)
    and any spot in spots { spot.point == planting.spot }
}

// Either this planting is scented, or one that is could share the water, the floor and the sun with
// it.
pub spec fn allows_scent(first: Planting, plan: Plan, spots: [Spot], wishes: Wishes) -> Bool {
  opaque

  scent(first.plant) != :unscented or any second: Planting {
    is_scented_option(second, plan, spots, wishes) and can_follow(second, first, plan)
  }
}

pub spec fn can_follow(second: Planting, first: Planting, plan: Plan) -> Bool {
  both =
    half_liters_a_week(first.plant, plan.watering) + half_liters_a_week(second.plant, plan.watering)
  plan.half_liters_poured_a_week() + both <= 2 * plan.limit
    and not first.canopy().overlaps(second.canopy())
    and none_is_starved(plan.yard, plan.plantings + [first] + [second])
}

pub spec fn could_add_both(plan: Plan, spots: [Spot], wishes: Wishes) -> Bool {
  any plant: Plant {
    any spot in spots {
      first = Planting { plant, spot: spot.point }
      harvest(plant) is not none
        and could_plant(plan, first, wishes)
        and allows_scent(first, plan, spots, wishes)
    }
  }
}

pub spec fn wishes_unmet(plan: Plan, wishes: Wishes) -> Int {
  fruit = if wishes.fruit == :wanted and not has_fruit(plan) { 1 } else { 0 }
  if wishes.scent == :wanted and not has_scent(plan) { fruit + 1 } else { fruit }
}

// She objects to none of its plants, and it has none twice.
pub spec fn is_welcome(plan: Plan, wishes: Wishes) -> Bool {
  every later, planting in plan.plantings {
    wishes.objection_to(planting.plant) is none
      and every earlier in 0..later { plan.plantings[earlier].plant != planting.plant }
  }
}

// It starts with the earlier plan's plants, each in the same place.
pub spec fn grew_from(plan: Plan, earlier: Plan) -> Bool {
  identical(plan.yard, earlier.yard)
    and plan.limit == earlier.limit
    and plan.watering == earlier.watering
    and plan.plantings.size >= earlier.plantings.size
    and every index, planting in earlier.plantings { plan.plantings[index] == planting }
}

// A plant that couldn't go in still can't once others have.
pub proof fn a_longer_plan_opens_nothing(plan: Plan, earlier: Plan, spots: [Spot], wishes: Wishes) {
  require grew_from(plan, earlier)
  claim every plant: Plant {
    if could_add(plan, plant, spots, wishes) { could_add(earlier, plant, spots, wishes) }
  }

  prove every planting: Planting {
    if could_plant(plan, planting, wishes) { could_plant(earlier, planting, wishes) }
  } by {
    prove plan.plantings[..earlier.plantings.size] == earlier.plantings
    prove plan.plantings == earlier.plantings + plan.plantings[earlier.plantings.size..]
    prove earlier.half_liters_poured_a_week() <= plan.half_liters_poured_a_week()
    plan_spec.fewer_plants_starve_none(
      plan.yard,
      earlier.plantings + [planting],
      plan.plantings + [planting],
    )
  }
}

// This favorite is in the plan, or else couldn't go in beside those that she asked for earlier.
pub spec fn had_its_turn(turn: Int, plan: Plan, spots: [Spot], wishes: Wishes) -> Bool {
  require 0 <= turn < wishes.favorites.size

  favorite = wishes.favorites[turn]
  plan.has(favorite)
    or not could_add(plan.with_only(wishes.favorites[..turn]), favorite, spots, wishes)
}

pub proof fn no_turn_comes_again(plan: Plan, earlier: Plan, spots: [Spot], wishes: Wishes) {
  require grew_from(plan, earlier)
  claim every turn in 0..wishes.favorites.size {
    if had_its_turn(turn, earlier, spots, wishes) { had_its_turn(turn, plan, spots, wishes) }
  } by {
    rivals = wishes.favorites[..turn]
    later = plan.plantings[earlier.plantings.size..]
    prove plan.plantings == earlier.plantings + later
    a_longer_plan_opens_nothing(plan.with_only(rivals), earlier.with_only(rivals), spots, wishes)
  }
}

// A scent that `allows_scent` promised is still there to be had once the first plant is in.
pub proof fn scent_can_follow(
  before: Plan,
  first: Planting,
  after: Plan,
  spots: [Spot],
  wishes: Wishes,
) {
  require allows_scent(first, before, spots, wishes)
  require grew_from(after, before) and after.plantings == before.plantings + [first]
  claim has_scent(after) or could_add_scent(after, spots, wishes)

  prove every second: Planting {
    if scent(first.plant) == :unscented
        and is_scented_option(second, before, spots, wishes)
        and can_follow(second, first, before) {
      could_add_scent(after, spots, wishes)
    }
  } by {
    prove could_plant(after, second, wishes)
    prove could_add(after, second.plant, spots, wishes)
  }
}
