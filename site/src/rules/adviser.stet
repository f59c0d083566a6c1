// Chooses a few plants and their places, taking the most appealing one that fits each time.
import ./fruit_and_scent { meet_wishes }
import ./ideas { add_best }
import ./plan { Plan }
import ./plants { Plant, harvest, scent }
import ./proof/adviser_spec {
  could_add, could_add_both, could_add_fruit, could_add_scent, grew_from, had_its_turn, has_fruit,
  has_scent, is_welcome, wishes_unmet,
}
import ./survey { Survey }
import ./wishes { Wishes }

table plants_to_choose(square_meters: Int) -> Int {
  0..=11   => 3
  12..=29  => 4
  30..=59  => 5
  60..=149 => 6
  else     => 8
}

claim every square_meters in 4..=400 { 3 <= plants_to_choose(square_meters) <= 8 }

// Her favorites go first, then the fruit and scent that she wants, and then the adviser's ideas.
pub fn advise(survey: Survey, wishes: Wishes) -> Plan {
  claim identical(result.yard, survey.yard) and result.limit == wishes.liters
  claim result.watering == wishes.watering
  claim result.liters_needed_a_week() <= wishes.liters
  claim every planting in result.plantings { not wishes.declined.has(planting.plant) }

  // Nothing dries out between her waterings.
  claim every planting in result.plantings {
    planting.plant.dry_days * wishes.watering.times_a_week() >= 7
  }

  // She gets no scent or fruit that she doesn't want, unless she asked for the plant by name.
  claim every planting in result.plantings {
    if not wishes.favorites.has(planting.plant) {
      (wishes.scent != :unwanted or scent(planting.plant) == :unscented)
        and (wishes.fruit != :unwanted or harvest(planting.plant) is none)
    }
  }

  // No plant is chosen twice.
  claim every later, planting in result.plantings {
    every earlier in 0..later { result.plantings[earlier].plant != planting.plant }
  }

  // An empty plan would keep all of those, so it may only stop short when nothing more can go in.
  claim result.plantings.size >= plants_to_choose(survey.yard.width * survey.yard.depth / 10_000)
    or every plant: Plant { not could_add(result, plant, survey.spots, wishes) }

  // Her favorites come first, and nothing takes their places.
  spec favored = place_favorites(survey, wishes)
  claim grew_from(result, favored)
  claim every turn in 0..wishes.favorites.size { had_its_turn(turn, result, survey.spots, wishes) }

  // Only her favorites, and a plant for each wish that they leave unmet, can make the plan longer.
  claim result.plantings.size <= max(
    plants_to_choose(survey.yard.width * survey.yard.depth / 10_000),
    favored.plantings.size + wishes_unmet(favored, wishes),
  )

  // She gets the fruit that she wants, if any could go in beside them.
  claim if wishes.fruit == :wanted and could_add_fruit(favored, survey.spots, wishes) {
    has_fruit(result)
  }

  // She gets the scent too, unless it had to be one or the other.
  claim if wishes.scent == :wanted and could_add_scent(favored, survey.spots, wishes) {
    has_scent(result)
      or (wishes.fruit == :wanted
        and not has_fruit(favored)
        and could_add_fruit(favored, survey.spots, wishes)
        and not could_add_both(favored, survey.spots, wishes))
  }

  (yard, spots) = (survey.yard, survey.spots)
  var plan = place_favorites(survey, wishes)
  meet_wishes(edit plan, spots, wishes)

  spec wished = plan
  goal = plants_to_choose(Int(yard.width) * yard.depth / 10_000)
  while plan.plantings.size < goal {
    invariant is_welcome(plan, wishes) and grew_from(plan, wished)

    if not add_best(edit plan, Plant.all, spots, wishes) { break }
  }

  proof adviser_spec.no_turn_comes_again(plan, favored, spots, wishes)
  plan
}

fn place_favorites(survey: Survey, wishes: Wishes) -> Plan {
  claim identical(result.yard, survey.yard) and result.limit == wishes.liters
  claim result.watering == wishes.watering
  claim is_welcome(result, wishes)
  claim every planting in result.plantings { wishes.favorites.has(planting.plant) }
  claim every favorite in wishes.favorites { not could_add(result, favorite, survey.spots, wishes) }
  claim every turn in 0..wishes.favorites.size { had_its_turn(turn, result, survey.spots, wishes) }

  var plan = Plan(survey.yard, wishes.liters, wishes.watering)
  for index, favorite in wishes.favorites {
    invariant every tried in wishes.favorites[..index] {
      not could_add(plan, tried, survey.spots, wishes)
    }

    invariant every planting in plan.plantings { wishes.favorites[..index].has(planting.plant) }
    invariant every turn in 0..index { had_its_turn(turn, plan, survey.spots, wishes) }

    spec before = plan
    _ = add_best(edit plan, [favorite], survey.spots, wishes)
    proof adviser_spec.no_turn_comes_again(plan, before, survey.spots, wishes)
    proof adviser_spec.a_longer_plan_opens_nothing(plan, before, survey.spots, wishes)
  }

  plan
}
