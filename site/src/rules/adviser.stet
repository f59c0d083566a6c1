// Chooses a few plants and their places, taking the most appealing one that fits each time.
import ./appeal
import ./plan { Plan, Planting, has_right_light, starves, suits }
import ./plants { Plant, harvest, scent }
import ./pouring { half_liters_a_week }
import ./proof/adviser_spec {
  allows_scent, could_add, could_add_both, could_add_fruit, could_add_scent, could_but_for_shade,
  could_plant, fits_beside, grew_from, had_its_turn, has_a_sunny_spot, has_fruit, has_scent,
  is_scented_option, is_welcome, wishes_unmet,
}
import ./proof/plan_spec { none_is_starved }
import ./sky { Ray }
import ./survey { Spot, Survey, are_surveyed }
import ./wishes { Objection, Wishes }

data Idea { planting: Planting, points: Int }

table plants_to_choose(square_meters: Int) -> Int {
  0..=11   => 3
  12..=29  => 4
  30..=59  => 5
  60..=149 => 6
  else     => 8
}

claim every square_meters in 4..=400 { 3 <= plants_to_choose(square_meters) <= 8 }

// Her favorites go first, then the fruit and scent that she wants, and then the adviser's ideas.
pub fn advise(survey: Survey, wishes: Wishes) -> Plan {
  claim identical(result.yard, survey.yard) and result.limit == wishes.liters
  claim result.watering == wishes.watering
  claim result.liters_needed_a_week() <= wishes.liters
  claim every planting in result.plantings {
    not wishes.declined.has(planting.plant)
      and planting.plant.dry_days >= wishes.watering.days_between
  }

  // Nothing dries out between her waterings.
  claim every planting in result.plantings {
    planting.plant.dry_days * wishes.watering.times_a_week() >= 7
  }

  // She gets no scent or fruit that she doesn't want, unless she asked for the plant by name.
  claim every planting in result.plantings {
    if not wishes.favorites.has(planting.plant) {
      (wishes.scent != :unwanted or scent(planting.plant) == :unscented)
        and (wishes.fruit != :unwanted or harvest(planting.plant) is none)
    }
  }

  // No plant is chosen twice.
  claim every later, planting in result.plantings {
    every earlier in 0..later { result.plantings[earlier].plant != planting.plant }
  }

  // An empty plan would keep all of those, so it may only stop short when nothing more can go in.
  claim result.plantings.size >= plants_to_choose(survey.yard.width * survey.yard.depth / 10_000)
    or every plant: Plant { not could_add(result, plant, survey.spots, wishes) }

  // Her favorites come first, and nothing takes their places.
  spec favored = place_favorites(survey, wishes)
  claim grew_from(result, favored)
  claim every turn in 0..wishes.favorites.size { had_its_turn(turn, result, survey.spots, wishes) }

  // Only her favorites, and a plant for each wish that they leave unmet, can make the plan longer.
  claim result.plantings.size <= max(
    plants_to_choose(survey.yard.width * survey.yard.depth / 10_000),
    favored.plantings.size + wishes_unmet(favored, wishes),
  )

  // She gets the fruit that she wants, if any could go in beside them.
  claim if wishes.fruit == :wanted and could_add_fruit(favored, survey.spots, wishes) {
    has_fruit(result)
  }

  // She gets the scent too, unless it had to be one or the other.
  claim if wishes.scent == :wanted and could_add_scent(favored, survey.spots, wishes) {
    has_scent(result)
      or (wishes.fruit == :wanted
        and not has_fruit(favored)
        and could_add_fruit(favored, survey.spots, wishes)
        and not could_add_both(favored, survey.spots, wishes))
  }

  (yard, spots) = (survey.yard, survey.spots)
  var plan = place_favorites(survey, wishes)
  meet_wishes(edit plan, spots, wishes)

  spec wished = plan
  goal = plants_to_choose(Int(yard.width) * yard.depth / 10_000)
  while plan.plantings.size < goal {
    invariant is_welcome(plan, wishes) and grew_from(plan, wished)

    if not add_best(edit plan, Plant.all, spots, wishes) { break }
  }

  proof adviser_spec.no_turn_comes_again(plan, favored, spots, wishes)
  plan
}

fn place_favorites(survey: Survey, wishes: Wishes) -> Plan {
  claim identical(result.yard, survey.yard) and result.limit == wishes.liters
  claim result.watering == wishes.watering
  claim is_welcome(result, wishes)
  claim every planting in result.plantings { wishes.favorites.has(planting.plant) }
  claim every favorite in wishes.favorites { not could_add(result, favorite, survey.spots, wishes) }
  claim every turn in 0..wishes.favorites.size { had_its_turn(turn, result, survey.spots, wishes) }

  var plan = Plan(survey.yard, wishes.liters, wishes.watering)
  for index, favorite in wishes.favorites {
    invariant every tried in wishes.favorites[..index] {
      not could_add(plan, tried, survey.spots, wishes)
    }

    invariant every planting in plan.plantings { wishes.favorites[..index].has(planting.plant) }
    invariant every turn in 0..index { had_its_turn(turn, plan, survey.spots, wishes) }

    spec before = plan
    _ = add_best(edit plan, [favorite], survey.spots, wishes)
    proof adviser_spec.no_turn_comes_again(plan, before, survey.spots, wishes)
    proof adviser_spec.a_longer_plan_opens_nothing(plan, before, survey.spots, wishes)
  }

  plan
}

pub fn lacks_fruit(plan: Plan, wishes: Wishes) -> Bool {
  wishes.fruit == :wanted and plan.plantings.all(it => harvest(it.plant) is none)
}

pub fn lacks_scent(plan: Plan, wishes: Wishes) -> Bool {
  wishes.scent == :wanted and plan.plantings.all(it => scent(it.plant) == :unscented)
}

fn fruit_plants() -> List<Plant> {
  claim every plant: Plant { result.has(plant) == (harvest(plant) is not none) }

  Plant.all.filter(plant => harvest(plant) is not none)
}

fn scented_plants() -> List<Plant> {
  claim every plant: Plant { result.has(plant) == (scent(plant) != :unscented) }

  Plant.all.filter(plant => scent(plant) != :unscented)
}

// Fruit comes before scent, but leaves water and room for it if there's any way to.
fn meet_wishes(edit plan: Plan, spots: [Spot], wishes: Wishes) {
  proved require are_surveyed(spots, plan.yard)
  proved require is_welcome(plan, wishes)
  claim is_welcome(plan, wishes) and grew_from(plan, old plan)
  claim plan.plantings.size <= old plan.plantings.size + wishes_unmet(old plan, wishes)
  claim if wishes.fruit == :wanted and could_add_fruit(old plan, spots, wishes) { has_fruit(plan) }
  claim if wishes.scent == :wanted and could_add_scent(old plan, spots, wishes) {
    has_scent(plan)
      or (wishes.fruit == :wanted
        and not has_fruit(old plan)
        and could_add_fruit(old plan, spots, wishes)
        and not could_add_both(old plan, spots, wishes))
  }

  if lacks_fruit(plan, wishes)
      and lacks_scent(plan, wishes)
      and best_fruit_for_both(plan, spots, wishes) is some(idea) {
    spec before = plan
    adopt(edit plan, idea, wishes)
    prove has_fruit(plan)
    proof adviser_spec.scent_can_follow(before, idea.planting, plan, spots, wishes)
  }

  if lacks_fruit(plan, wishes) { _ = add_best(edit plan, fruit_plants(), spots, wishes) }
  if lacks_scent(plan, wishes) { _ = add_best(edit plan, scented_plants(), spots, wishes) }
}

// The best fruit that's scented itself, or that a scented plant could still follow.
fn best_fruit_for_both(plan: Plan, spots: [Spot], wishes: Wishes) -> Idea? {
  proved require are_surveyed(spots, plan.yard)
  claim if result is some(idea) {
    harvest(idea.planting.plant) is not none
      and could_plant(plan, idea.planting, wishes)
      and could_add(plan, idea.planting.plant, spots, wishes)
      and allows_scent(idea.planting, plan, spots, wishes)
  } else {
    not could_add_both(plan, spots, wishes)
  }

  ray = appeal.sitting_ray(plan.yard, wishes)
  followers = scented_options(plan, spots, wishes)
  fruits = fruit_plants()
  var ideas = List<Idea>()
  for index, plant in fruits {
    invariant every idea in ideas {
      harvest(idea.planting.plant) is not none
        and could_plant(plan, idea.planting, wishes)
        and could_add(plan, idea.planting.plant, spots, wishes)
        and allows_scent(idea.planting, plan, spots, wishes)
    }

    invariant if ideas.is_empty() {
      every tried in fruits[..index] {
        every spot in spots {
          first = Planting { plant: tried, spot: spot.point }
          not (could_plant(plan, first, wishes) and allows_scent(first, plan, spots, wishes))
        }
      }
    }

    if best_idea_before(followers, plant, plan, spots, wishes, ray) is some(idea) {
      ideas.push(idea)
    }
  }

  ideas.max_by(idea => idea.points)
}

// The plant's best spot among those that allow scent, given all that could follow it.
fn best_idea_before(
  followers: [Planting],
  plant: Plant,
  plan: Plan,
  spots: [Spot],
  wishes: Wishes,
  ray: Ray,
) -> Idea? {
  proved require are_surveyed(spots, plan.yard)
  proved require every planting: Planting {
    followers.has(planting) == is_scented_option(planting, plan, spots, wishes)
  }

  claim if result is some(idea) {
    could_plant(plan, idea.planting, wishes)
      and allows_scent(idea.planting, plan, spots, wishes)
      and any spot in spots { idea.planting == Planting { plant, spot: spot.point } }
  } else {
    every spot in spots {
      first = Planting { plant, spot: spot.point }
      not (could_plant(plan, first, wishes) and allows_scent(first, plan, spots, wishes))
    }
  }

  if scent(plant) != :unscented { return best_idea(plant, plan, spots, wishes, ray) }
  left =
    2 * plan.limit - plan.half_liters_poured_a_week() - half_liters_a_week(plant, plan.watering)
  affordable = followers.filter(second => half_liters_a_week(second.plant, plan.watering) <= left)
  best = try ranked_spots(plant, plan, spots, wishes, ray).first_where(spot => {
    leaves_a_place(plan, Planting { plant, spot: spot.point }, affordable)
  })

  idea_at(best, plant, plan, wishes, ray)
}

// Whether `first` can share the sun with the plan, and then leave room and sun for a follower.
fn leaves_a_place(plan: Plan, first: Planting, followers: [Planting]) -> Bool {
  claim result
    == (none_is_starved(plan.yard, plan.plantings + [first]) and any second in followers {
      not first.canopy().overlaps(second.canopy())
        and none_is_starved(plan.yard, plan.plantings + [first] + [second])
    })

  canopy = first.canopy()
  roomy = followers.filter(second => not canopy.overlaps(second.canopy()))
  if roomy.is_empty() or not plan.can_share_sun_with(first) { return false }
  roomy.any(second => can_share_sun(plan, first, second))
}

fn can_share_sun(plan: Plan, first: Planting, second: Planting) -> Bool {
  claim result == none_is_starved(plan.yard, plan.plantings + [first] + [second])

  // The newest is the likeliest to starve, so it's tried first.
  grown = plan.plantings + [first] + [second]
  for planting in reverse grown {
    if starves(plan.yard, plan.days, planting, grown) { return false }
  }

  true
}

// Every scented plant that could go in now but for shade, at every spot where it could.
fn scented_options(plan: Plan, spots: [Spot], wishes: Wishes) -> List<Planting> {
  proved require are_surveyed(spots, plan.yard)
  claim every planting: Planting {
    result.has(planting) == is_scented_option(planting, plan, spots, wishes)
  }

  var found = List<Planting>()
  scented = scented_plants()
  for index, plant in scented {
    invariant every planting: Planting {
      found.has(planting)
        == (scented[..index].has(planting.plant)
          and is_scented_option(planting, plan, spots, wishes))
    }

    options =
      open_spots(plant, plan, spots, wishes).map(spot => Planting { plant, spot: spot.point })
    prove every spot in spots {
      planting = Planting { plant, spot: spot.point }
      if could_but_for_shade(plan, planting, wishes) { options.has(planting) }
    } by {
      prove open_spots(plant, plan, spots, wishes).has(spot)
    }

    prove every planting in options {
      planting.plant == plant and is_scented_option(planting, plan, spots, wishes)
    }

    prove every planting: Planting {
      options.has(planting)
        == (planting.plant == plant and is_scented_option(planting, plan, spots, wishes))
    }

    found.extend(options)
  }

  found
}

// Returns false if none of these plants can be added.
fn add_best(edit plan: Plan, choices: [Plant], spots: [Spot], wishes: Wishes) -> Bool {
  proved require are_surveyed(spots, plan.yard)
  claim grew_from(plan, old plan)
  claim if is_welcome(old plan, wishes) { is_welcome(plan, wishes) }
  claim if result {
    plan.plantings.last() is some(added)
      and could_add(old plan, added.plant, spots, wishes)
      and plan.plantings == old plan.plantings + [added]
      and choices.has(added.plant)
  } else {
    identical(plan, old plan)
      and every plant in choices { not could_add(plan, plant, spots, wishes) }
  }

  ray = appeal.sitting_ray(plan.yard, wishes)
  ideas = choices.filter_map(plant => best_idea(plant, plan, spots, wishes, ray))
  best = ideas.max_by(idea => idea.points) else return false
  adopt(edit plan, best, wishes)
  true
}

fn adopt(edit plan: Plan, idea: Idea, wishes: Wishes) {
  // So the panic below is never reached.
  proved require could_plant(plan, idea.planting, wishes)
  claim plan.plantings == old plan.plantings + [idea.planting] and grew_from(plan, old plan)
  claim if is_welcome(old plan, wishes) { is_welcome(plan, wishes) }

  plan.add(idea.planting) catch _ { panic("every idea has already passed these checks") }
}

fn best_idea(plant: Plant, plan: Plan, spots: [Spot], wishes: Wishes, ray: Ray) -> Idea? {
  proved require are_surveyed(spots, plan.yard)
  claim (result is not none) == could_add(plan, plant, spots, wishes)
  claim if result is some(idea) {
    could_plant(plan, idea.planting, wishes)
      and any spot in spots { idea.planting == Planting { plant, spot: spot.point } }
  }

  // Shade is the costly check, so it's made last, and only until a spot passes.
  best = try ranked_spots(plant, plan, spots, wishes, ray)
    .first_where(spot => plan.can_share_sun_with(Planting { plant, spot: spot.point }))
  idea_at(best, plant, plan, wishes, ray)
}

fn idea_at(spot: Spot, plant: Plant, plan: Plan, wishes: Wishes, ray: Ray) -> Idea {
  Idea {
    planting: Planting { plant, spot: spot.point },
    points: appeal.of_plant(plant, plan, wishes)
      + appeal.of_spot(plant, spot, plan, wishes, ray) / 2,
  }
}

// The open spots, with the most appealing first.
fn ranked_spots(plant: Plant, plan: Plan, spots: [Spot], wishes: Wishes, ray: Ray) -> List<Spot> {
  proved require are_surveyed(spots, plan.yard)
  claim every spot in result {
    spots.has(spot) and could_but_for_shade(plan, Planting { plant, spot: spot.point }, wishes)
  }

  claim every spot in spots {
    if could_but_for_shade(plan, Planting { plant, spot: spot.point }, wishes) { result.has(spot) }
  }

  open_spots(plant, plan, spots, wishes)
    .map(spot => (appeal.of_spot(plant, spot, plan, wishes, ray), spot))
    .sorted_by(((points, _)) => -points)
    .map(((_, spot)) => spot)
}

fn open_spots(plant: Plant, plan: Plan, spots: [Spot], wishes: Wishes) -> List<Spot> {
  proved require are_surveyed(spots, plan.yard)
  claim every spot in result {
    spots.has(spot) and could_but_for_shade(plan, Planting { plant, spot: spot.point }, wishes)
  }

  claim every spot in spots {
    if could_but_for_shade(plan, Planting { plant, spot: spot.point }, wishes) { result.has(spot) }
  }

  if plan.has(plant) or wishes.objection_to(plant) is not none or not plan.can_water(plant) {
    return []
  }

  spots.filter(spot => is_open_to(plant, spot, plan))
}

fn is_open_to(plant: Plant, spot: Spot, plan: Plan) -> Bool {
  // The survey's figures stand in for the ones that `Plan.add` will work out.
  spec planting = Planting { plant, spot: spot.point }
  claim if spot.is_surveyed(plan.yard) {
    result == (has_right_light(plan.yard, planting) and plan.has_room_for(planting))
  }

  suits(plant, spot.sun_for(plant)) and plan.has_room_for(Planting { plant, spot: spot.point })
}

// Why a plant is in the plan or out of it. A reason that she can't change comes before one she can.
// The shade of planned trees comes last, so that it's given only if nothing else is against the
// plant.
pub type Outcome =
  | chosen
  | no_light
  | ruled_out(Objection)
  | no_room
  | too_thirsty
  | too_shady
  | casts_shade
  | would_fit

// A favorite is judged as the plan stood at its turn, and any other plant by the finished plan.
pub fn outcome(plant: Plant, plan: Plan, survey: Survey, wishes: Wishes) -> Outcome {
  claim (result == :chosen) == plan.has(plant)
  claim if not wishes.favorites.has(plant) { result == outcome_beside(plant, plan, survey, wishes) }
  claim if not plan.has(plant) and wishes.favorites.find(plant) is some(turn) {
    result == outcome_beside(plant, plan.with_only(wishes.favorites[..turn]), survey, wishes)
  }

  // Only the favorites that she asked for earlier are ever blamed for leaving one out.
  claim if identical(plan.yard, survey.yard) and wishes.favorites.find(plant) is some(turn) {
    rivals = plan.plantings.filter(it => wishes.favorites[..turn].has(it.plant))
    water = rivals.sum(it => half_liters_a_week(it.plant, plan.watering))
    match result {
      :too_thirsty => water + half_liters_a_week(plant, plan.watering) > 2 * plan.limit
      :no_room => every spot in survey.spots {
        not fits_beside(rivals, Planting { plant, spot: spot.point }, plan.yard)
      }
      :too_shady | :casts_shade => every spot in survey.spots {
        planting = Planting { plant, spot: spot.point }
        not (fits_beside(rivals, planting, plan.yard)
          and none_is_starved(plan.yard, rivals + [planting]))
      }
      :chosen | :no_light | :ruled_out(_) | :would_fit => true
    }
  }

  if not plan.has(plant) and wishes.favorites.find(plant) is some(turn) {
    return outcome_beside(plant, plan.with_only(wishes.favorites[..turn]), survey, wishes)
  }

  outcome_beside(plant, plan, survey, wishes)
}

// A favorite that's left out is always given something that kept it out.
pub proof fn no_favorite_is_said_to_fit(plant: Plant, survey: Survey, wishes: Wishes) {
  require wishes.favorites.has(plant)
  claim if advise(survey, wishes) returns plan {
    outcome(plant, plan, survey, wishes) != :would_fit
  }
}

// This counts every plant in `plan` against the newcomer.
fn outcome_beside(plant: Plant, plan: Plan, survey: Survey, wishes: Wishes) -> Outcome {
  claim (result == :chosen) == any planting in plan.plantings { planting.plant == plant }
  claim if identical(plan.yard, survey.yard) {
    (result == :would_fit) == could_add(plan, plant, survey.spots, wishes)
  }

  claim match result {
    :no_light => every spot in survey.spots {
      not has_right_light(survey.yard, Planting { plant, spot: spot.point })
    }
    :no_room => every spot in survey.spots {
      planting = Planting { plant, spot: spot.point }
      not (has_right_light(survey.yard, planting) and plan.has_room_for(planting))
    }
    :ruled_out(objection) => wishes.objection_to(plant) == objection
    :too_thirsty => not plan.can_water(plant)
    :chosen | :too_shady | :casts_shade | :would_fit => true
  }

  // Shade is blamed just when it alone keeps the plant out, and then it's the right trees' shade.
  claim if identical(plan.yard, survey.yard) {
    (result is :too_shady | :casts_shade | :would_fit) == any spot in survey.spots {
      could_but_for_shade(plan, Planting { plant, spot: spot.point }, wishes)
    }
  }

  claim if identical(plan.yard, survey.yard) {
    (result is :casts_shade | :would_fit) == has_a_sunny_spot(plan, plant, survey.spots, wishes)
  }

  spots = survey.spots
  if plan.has(plant) { return :chosen }
  if not spots.any(spot => suits(plant, spot.sun_for(plant))) { return :no_light }
  if wishes.objection_to(plant) is some(objection) { return :ruled_out(objection) }
  if not spots.any(spot => is_open_to(plant, spot, plan)) { return :no_room }
  if not plan.can_water(plant) { return :too_thirsty }

  var found = Outcome.too_shady
  for index, spot in spots {
    invariant found is :too_shady | :casts_shade
    invariant if identical(plan.yard, survey.yard) {
      not could_add(plan, plant, spots[..index], wishes)
        and (found == :casts_shade) == has_a_sunny_spot(plan, plant, spots[..index], wishes)
    }

    planting = Planting { plant, spot: spot.point }
    if not is_open_to(plant, spot, plan) or plan.is_too_shady_for(planting) { continue }
    if not plan.is_harmed_by(planting) { return :would_fit }
    found = :casts_shade
  }

  found
}
