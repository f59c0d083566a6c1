// Explains why each plant of the sample list is in the plan or out of it. It changes no plan.
import ./adviser { advise }
import ./ideas { is_open_to }
import ./plan { Plan, Planting, has_right_light, suits }
import ./plants { Plant }
import ./pouring { half_liters_a_week }
import ./proof/adviser_spec { could_add, could_but_for_shade, fits_beside, has_a_sunny_spot }
import ./proof/plan_spec { none_is_starved }
import ./survey { Survey }
import ./wishes { Objection, Wishes }

// A reason that she can't change comes before one she can. The shade of planned trees comes last,
// so that it's given only if nothing else is against the plant.
pub type Outcome =
  | chosen
  | no_light
  | ruled_out(Objection)
  | no_room
  | too_thirsty
  | too_shady
  | casts_shade
  | would_fit

// A favorite is judged as the plan stood at its turn, and any other plant by the finished plan.
pub fn outcome(plant: Plant, plan: Plan, survey: Survey, wishes: Wishes) -> Outcome {
  claim (result == :chosen) == plan.has(plant)
  claim if not wishes.favorites.has(plant) { result == outcome_beside(plant, plan, survey, wishes) }
  claim if not plan.has(plant) and wishes.favorites.find(plant) is some(turn) {
    result == outcome_beside(plant, plan.with_only(wishes.favorites[..turn]), survey, wishes)
  }

  // Only the favorites that she asked for earlier are ever blamed for leaving one out.
  claim if identical(plan.yard, survey.yard) and wishes.favorites.find(plant) is some(turn) {
    rivals = plan.plantings.filter(it => wishes.favorites[..turn].has(it.plant))
    water = rivals.sum(it => half_liters_a_week(it.plant, plan.watering))
    match result {
      :too_thirsty => water + half_liters_a_week(plant, plan.watering) > 2 * plan.limit
      :no_room => every spot in survey.spots {
        not fits_beside(rivals, Planting { plant, spot: spot.point }, plan.yard)
      }
      :too_shady | :casts_shade => every spot in survey.spots {
        planting = Planting { plant, spot: spot.point }
        not (fits_beside(rivals, planting, plan.yard)
          and none_is_starved(plan.yard, rivals + [planting]))
      }
      :chosen | :no_light | :ruled_out(_) | :would_fit => true
    }
  }

  if not plan.has(plant) and wishes.favorites.find(plant) is some(turn) {
    return outcome_beside(plant, plan.with_only(wishes.favorites[..turn]), survey, wishes)
  }

  outcome_beside(plant, plan, survey, wishes)
}

// A favorite that's left out is always given something that kept it out.
pub proof fn no_favorite_is_said_to_fit(plant: Plant, survey: Survey, wishes: Wishes) {
  require wishes.favorites.has(plant)
  claim if advise(survey, wishes) returns plan {
    outcome(plant, plan, survey, wishes) != :would_fit
  }
}

// This counts every plant in `plan` against the newcomer.
fn outcome_beside(plant: Plant, plan: Plan, survey: Survey, wishes: Wishes) -> Outcome {
  claim (result == :chosen) == any planting in plan.plantings { planting.plant == plant }
  claim if identical(plan.yard, survey.yard) {
    (result == :would_fit) == could_add(plan, plant, survey.spots, wishes)
  }

  claim match result {
    :no_light => every spot in survey.spots {
      not has_right_light(survey.yard, Planting { plant, spot: spot.point })
    }
    :no_room => every spot in survey.spots {
      planting = Planting { plant, spot: spot.point }
      not (has_right_light(survey.yard, planting) and plan.has_room_for(planting))
    }
    :ruled_out(objection) => wishes.objection_to(plant) == objection
    :too_thirsty => not plan.can_water(plant)
    :chosen | :too_shady | :casts_shade | :would_fit => true
  }

  // Shade is blamed just when it alone keeps the plant out, and then it's the right trees' shade.
  claim if identical(plan.yard, survey.yard) {
    (result is :too_shady | :casts_shade | :would_fit) == any spot in survey.spots {
      could_but_for_shade(plan, Planting { plant, spot: spot.point }, wishes)
    }
  }

  claim if identical(plan.yard, survey.yard) {
    (result is :casts_shade | :would_fit) == has_a_sunny_spot(plan, plant, survey.spots, wishes)
  }

  spots = survey.spots
  if plan.has(plant) { return :chosen }
  if not spots.any(spot => suits(plant, spot.sun_for(plant))) { return :no_light }
  if wishes.objection_to(plant) is some(objection) { return :ruled_out(objection) }
  if not spots.any(spot => is_open_to(plant, spot, plan)) { return :no_room }
  if not plan.can_water(plant) { return :too_thirsty }

  var found = Outcome.too_shady
  for index, spot in spots {
    invariant found is :too_shady | :casts_shade
    invariant if identical(plan.yard, survey.yard) {
      not could_add(plan, plant, spots[..index], wishes)
        and (found == :casts_shade) == has_a_sunny_spot(plan, plant, spots[..index], wishes)
    }

    planting = Planting { plant, spot: spot.point }
    if not is_open_to(plant, spot, plan) or plan.is_too_shady_for(planting) { continue }
    if not plan.is_harmed_by(planting) { return :would_fit }
    found = :casts_shade
  }

  found
}
