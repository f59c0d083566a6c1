// Chooses a few plants and their places, taking the most appealing one that fits each time.
import ./appeal
import ./plan { Plan, Planting, has_right_light, suits }
import ./plants { Plant, harvest, scent }
import ./sky { Ray }
import ./survey { Spot, Survey, spot_at }
import ./wishes { Objection, Wishes }

data Idea { planting: Planting, points: Int }

table plants_to_choose(square_meters: Int) -> Int {
  0..=11   => 3
  12..=29  => 4
  30..=59  => 5
  60..=149 => 6
  else     => 8
}

claim every square_meters in 4..=400 { 3 <= plants_to_choose(square_meters) <= 8 }

// Whether `Plan.add` would take this planting, and she'd be glad of it.
spec fn could_plant(plan: Plan, planting: Planting, wishes: Wishes) -> Bool {
  not plan.plantings.any(other => other.plant == planting.plant)
    and wishes.objection_to(planting.plant) is none
    and plan.can_water(planting.plant)
    and has_right_light(plan.yard, planting)
    and plan.has_room_for(planting)
}

spec fn could_add(plan: Plan, plant: Plant, spots: [Spot], wishes: Wishes) -> Bool {
  any spot in spots {
    could_plant(plan, Planting { plant, spot: spot.point }, wishes)
  }
}

spec fn has_fruit(plan: Plan) -> Bool {
  any planting in plan.plantings { harvest(planting.plant) is not none }
}

spec fn has_scent(plan: Plan) -> Bool {
  any planting in plan.plantings { scent(planting.plant) != :unscented }
}

spec fn could_add_fruit(plan: Plan, spots: [Spot], wishes: Wishes) -> Bool {
  any plant: Plant {
    harvest(plant) is not none and could_add(plan, plant, spots, wishes)
  }
}

spec fn could_add_scent(plan: Plan, spots: [Spot], wishes: Wishes) -> Bool {
  any plant: Plant {
    scent(plant) != :unscented and could_add(plan, plant, spots, wishes)
  }
}

// Either one plant has both, or there are two that can share the water and the floor.
spec fn could_add_both(plan: Plan, spots: [Spot], wishes: Wishes) -> Bool {
  any fruit: Plant {
    harvest(fruit) is not none and any here in spots {
      first = Planting { plant: fruit, spot: here.point }
      could_plant(plan, first, wishes)
        and (scent(fruit) != :unscented or any other: Plant {
          scent(other) != :unscented
            and plan.liters() + fruit.liters + other.liters <= plan.limit
            and any there in spots {
              second = Planting { plant: other, spot: there.point }
              could_plant(plan, second, wishes) and not first.canopy().overlaps(second.canopy())
            }
        })
    }
  }
}

// Her favorites go first, and the adviser's own ideas fill the rest.
pub fn advise(survey: Survey, wishes: Wishes) -> Plan {
  claim identical(result.yard, survey.yard) and result.limit == wishes.liters
  claim result.liters() <= wishes.liters
  claim every planting in result.plantings {
    not wishes.declined.has(planting.plant)
      and planting.plant.dry_days >= wishes.watering.days_between
  }

  // Nothing dries out between her waterings.
  claim every planting in result.plantings {
    planting.plant.dry_days * wishes.watering.times_a_week() >= 7
  }

  // She gets no scent or fruit that she doesn't want, unless she asked for the plant by name.
  claim every planting in result.plantings {
    if not wishes.favorites.has(planting.plant) {
      (wishes.scent != :unwanted or scent(planting.plant) == :unscented)
        and (wishes.fruit != :unwanted or harvest(planting.plant) is none)
    }
  }

  // No plant is chosen twice.
  claim every later, planting in result.plantings {
    every earlier in 0..later { result.plantings[earlier].plant != planting.plant }
  }

  // An empty plan would keep all of those, so it may only stop short when nothing more can go in.
  claim result.plantings.size >= plants_to_choose(survey.yard.width * survey.yard.depth / 10_000)
    or every plant: Plant { not could_add(result, plant, survey.spots, wishes) }

  // Her favorites come first, and nothing takes their places.
  spec favored = place_favorites(survey, wishes)
  claim every index, planting in favored.plantings { result.plantings.get(index) == planting }

  // She gets the fruit that she wants, if any could go in beside them.
  claim if wishes.fruit == :wanted and could_add_fruit(favored, survey.spots, wishes) {
    has_fruit(result)
  }

  // She gets the scent too, unless it had to be one or the other.
  claim if wishes.scent == :wanted and could_add_scent(favored, survey.spots, wishes) {
    has_scent(result)
      or (wishes.fruit == :wanted
        and not has_fruit(favored)
        and could_add_fruit(favored, survey.spots, wishes)
        and not could_add_both(favored, survey.spots, wishes))
  }

  (yard, spots) = (survey.yard, survey.spots)
  var plan = place_favorites(survey, wishes)
  goal = plants_to_choose(Int(yard.width) * yard.depth / 10_000)
  while plan.plantings.size < goal {
    if not add_best(edit plan, Plant.all, spots, wishes) { break }
  }

  plan
}

fn place_favorites(survey: Survey, wishes: Wishes) -> Plan {
  claim every planting in result.plantings { wishes.favorites.has(planting.plant) }

  var plan = Plan(survey.yard, wishes.liters)
  for favorite in wishes.favorites { _ = add_best(edit plan, [favorite], survey.spots, wishes) }
  plan
}

// Returns false if none of these plants can be added.
fn add_best(edit plan: Plan, choices: [Plant], spots: [Spot], wishes: Wishes) -> Bool {
  proved require every spot in spots { spot == spot_at(plan.yard, spot.point) }
  claim identical(plan.yard, old plan.yard) and plan.limit == old plan.limit
  claim if result {
    plan.plantings.last() is some(added)
      and plan.plantings == old plan.plantings + [added]
      and choices.has(added.plant)
      and not (old plan).has(added.plant)
      and wishes.objection_to(added.plant) is none
  } else {
    identical(plan, old plan)
      and every plant in choices { not could_add(plan, plant, spots, wishes) }
  }

  ray = appeal.sitting_ray(plan.yard, wishes)
  ideas = choices.filter_map(plant => best_idea(plant, plan, spots, wishes, ray))
  best = ideas.max_by(idea => idea.points) else return false

  // So the panic below is never reached.
  prove plan.can_water(best.planting.plant)
    and plan.has_room_for(best.planting)
    and has_right_light(plan.yard, best.planting)
  plan.add(best.planting) catch _ { panic("the best idea has already passed these checks") }
  true
}

fn best_idea(plant: Plant, plan: Plan, spots: [Spot], wishes: Wishes, ray: Ray) -> Idea? {
  proved require every spot in spots { spot == spot_at(plan.yard, spot.point) }
  claim (result is not none) == could_add(plan, plant, spots, wishes)
  claim if result is some(idea) {
    idea.planting.plant == plant
      and plan.has_room_for(idea.planting)
      and has_right_light(plan.yard, idea.planting)
  }

  if plan.has(plant) or wishes.objection_to(plant) is not none or not plan.can_water(plant) {
    return none
  }

  open_spots = spots.filter(spot => is_open_to(plant, spot, plan))
  best = try open_spots.max_by(spot => appeal.of_spot(plant, spot, plan, wishes, ray))
  Idea {
    planting: Planting { plant, spot: best.point },
    points: appeal.of_plant(plant, plan, wishes)
      + appeal.of_spot(plant, best, plan, wishes, ray) / 2,
  }
}

fn is_open_to(plant: Plant, spot: Spot, plan: Plan) -> Bool {
  // The survey's figures stand in for the ones that `Plan.add` will work out.
  spec planting = Planting { plant, spot: spot.point }
  claim if spot == spot_at(plan.yard, spot.point) {
    result == (has_right_light(plan.yard, planting) and plan.has_room_for(planting))
  }

  suits(plant, spot.winter, spot.summer) and plan.has_room_for(Planting { plant, spot: spot.point })
}

// Why a plant is in the plan or out of it. A reason that she can't change comes before one she can.
pub type Outcome = chosen | no_light | ruled_out(Objection) | no_room | too_thirsty | would_fit

pub fn outcome(plant: Plant, plan: Plan, survey: Survey, wishes: Wishes) -> Outcome {
  claim (result == :chosen) == any planting in plan.plantings { planting.plant == plant }
  claim if identical(plan.yard, survey.yard) {
    (result == :would_fit) == could_add(plan, plant, survey.spots, wishes)
  }

  claim match result {
    :no_light => every spot in survey.spots {
      not has_right_light(survey.yard, Planting { plant, spot: spot.point })
    }
    :no_room => every spot in survey.spots {
      planting = Planting { plant, spot: spot.point }
      not (has_right_light(survey.yard, planting) and plan.has_room_for(planting))
    }
    :ruled_out(objection) => wishes.objection_to(plant) == objection
    :too_thirsty => not plan.can_water(plant)
    :chosen | :would_fit => true
  }

  spots = survey.spots
  if plan.has(plant) { return :chosen }
  if not spots.any(spot => suits(plant, spot.winter, spot.summer)) { return :no_light }
  if wishes.objection_to(plant) is some(objection) { return :ruled_out(objection) }
  if not spots.any(spot => is_open_to(plant, spot, plan)) { return :no_room }
  if not plan.can_water(plant) { return :too_thirsty }
  :would_fit
}
