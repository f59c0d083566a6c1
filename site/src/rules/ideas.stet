// Finds each plant's most appealing spot that the rules allow, and adds the best of those ideas.
import ./appeal
import ./plan { Plan, Planting, has_right_light, suits }
import ./plants { Plant }
import ./proof/adviser_spec { could_add, could_but_for_shade, could_plant, grew_from, is_welcome }
import ./sky { Ray }
import ./survey { Spot, are_surveyed }
import ./wishes { Wishes }

// `points` are its appeal.
internal data Idea { planting: Planting, points: Int }

// Returns false if none of these plants can be added.
internal fn add_best(edit plan: Plan, choices: [Plant], spots: [Spot], wishes: Wishes) -> Bool {
  proved require are_surveyed(spots, plan.yard)
  claim grew_from(plan, old plan)
  claim if is_welcome(old plan, wishes) { is_welcome(plan, wishes) }
  claim if result {
    plan.plantings.last() is some(added)
      and could_add(old plan, added.plant, spots, wishes)
      and plan.plantings == old plan.plantings + [added]
      and choices.has(added.plant)
  } else {
    identical(plan, old plan)
      and every plant in choices { not could_add(plan, plant, spots, wishes) }
  }

  ray = appeal.sitting_ray(plan.yard, wishes)
  ideas = choices.filter_map(plant => best_idea(plant, plan, spots, wishes, ray))
  best = ideas.max_by(idea => idea.points) else return false
  adopt(edit plan, best, wishes)
  true
}

internal fn adopt(edit plan: Plan, idea: Idea, wishes: Wishes) {
  // So the panic below is never reached.
  proved require could_plant(plan, idea.planting, wishes)
  claim plan.plantings == old plan.plantings + [idea.planting] and grew_from(plan, old plan)
  claim if is_welcome(old plan, wishes) { is_welcome(plan, wishes) }

  plan.add(idea.planting) catch _ { panic("every idea has already passed these checks") }
}

internal fn best_idea(plant: Plant, plan: Plan, spots: [Spot], wishes: Wishes, ray: Ray) -> Idea? {
  proved require are_surveyed(spots, plan.yard)
  claim (result is not none) == could_add(plan, plant, spots, wishes)
  claim if result is some(idea) {
    could_plant(plan, idea.planting, wishes)
      and any spot in spots { idea.planting == Planting { plant, spot: spot.point } }
  }

  // Shade is the costly check, so it's made last, and only until a spot passes.
  best = try ranked_spots(plant, plan, spots, wishes, ray)
    .first_where(spot => plan.can_share_sun_with(Planting { plant, spot: spot.point }))
  idea_at(best, plant, plan, wishes, ray)
}

internal fn idea_at(spot: Spot, plant: Plant, plan: Plan, wishes: Wishes, ray: Ray) -> Idea {
  Idea {
    planting: Planting { plant, spot: spot.point },
    points: appeal.of_plant(plant, plan, wishes)
      + appeal.of_spot(plant, spot, plan, wishes, ray) / 2,
  }
}

// The open spots, with the most appealing first.
internal fn ranked_spots(
  plant: Plant,
  plan: Plan,
  spots: [Spot],
  wishes: Wishes,
  ray: Ray,
) -> List<Spot> {
  proved require are_surveyed(spots, plan.yard)
  claim every spot in result {
    spots.has(spot) and could_but_for_shade(plan, Planting { plant, spot: spot.point }, wishes)
  }

  claim every spot in spots {
    if could_but_for_shade(plan, Planting { plant, spot: spot.point }, wishes) { result.has(spot) }
  }

  open_spots(plant, plan, spots, wishes)
    .map(spot => (appeal.of_spot(plant, spot, plan, wishes, ray), spot))
    .sorted_by(((points, _)) => -points)
    .map(((_, spot)) => spot)
}

internal fn open_spots(plant: Plant, plan: Plan, spots: [Spot], wishes: Wishes) -> List<Spot> {
  proved require are_surveyed(spots, plan.yard)
  claim every spot in result {
    spots.has(spot) and could_but_for_shade(plan, Planting { plant, spot: spot.point }, wishes)
  }

  claim every spot in spots {
    if could_but_for_shade(plan, Planting { plant, spot: spot.point }, wishes) { result.has(spot) }
  }

  if plan.has(plant) or wishes.objection_to(plant) is not none or not plan.can_water(plant) {
    return []
  }

  spots.filter(spot => is_open_to(plant, spot, plan))
}

internal fn is_open_to(plant: Plant, spot: Spot, plan: Plan) -> Bool {
  // The survey's figures stand in for the ones that `Plan.add` will work out.
  spec planting = Planting { plant, spot: spot.point }
  claim if spot.is_surveyed(plan.yard) {
    result == (has_right_light(plan.yard, planting) and plan.has_room_for(planting))
  }

  suits(plant, spot.sun_for(plant)) and plan.has_room_for(Planting { plant, spot: spot.point })
}
