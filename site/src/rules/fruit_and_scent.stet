// Gets her the fruit and the scent that she wants, by searching for the two together.
import ./appeal
import ./ideas { Idea, add_best, adopt, best_idea, idea_at, open_spots, ranked_spots }
import ./plan { Plan, Planting, starves }
import ./plants { Plant, harvest, scent }
import ./pouring { half_liters_a_week }
import ./proof/adviser_spec {
  allows_scent, could_add, could_add_both, could_add_fruit, could_add_scent, could_but_for_shade,
  could_plant, grew_from, has_fruit, has_scent, is_scented_option, is_welcome, wishes_unmet,
}
import ./proof/plan_spec { none_is_starved }
import ./sky { Ray }
import ./survey { Spot, are_surveyed }
import ./wishes { Wishes }

pub fn lacks_fruit(plan: Plan, wishes: Wishes) -> Bool {
  wishes.fruit == :wanted and plan.plantings.all(it => harvest(it.plant) is none)
}

pub fn lacks_scent(plan: Plan, wishes: Wishes) -> Bool {
  wishes.scent == :wanted and plan.plantings.all(it => scent(it.plant) == :unscented)
}

fn fruit_plants() -> List<Plant> {
  claim every plant: Plant { result.has(plant) == (harvest(plant) is not none) }

  Plant.all.filter(plant => harvest(plant) is not none)
}

fn scented_plants() -> List<Plant> {
  claim every plant: Plant { result.has(plant) == (scent(plant) != :unscented) }

  Plant.all.filter(plant => scent(plant) != :unscented)
}

// Fruit comes before scent, but leaves water and room for it if there's any way to.
internal fn meet_wishes(edit plan: Plan, spots: [Spot], wishes: Wishes) {
  proved require are_surveyed(spots, plan.yard)
  proved require is_welcome(plan, wishes)
  claim is_welcome(plan, wishes) and grew_from(plan, old plan)
  claim plan.plantings.size <= old plan.plantings.size + wishes_unmet(old plan, wishes)
  claim if wishes.fruit == :wanted and could_add_fruit(old plan, spots, wishes) { has_fruit(plan) }
  claim if wishes.scent == :wanted and could_add_scent(old plan, spots, wishes) {
    has_scent(plan)
      or (wishes.fruit == :wanted
        and not has_fruit(old plan)
        and could_add_fruit(old plan, spots, wishes)
        and not could_add_both(old plan, spots, wishes))
  }

  if lacks_fruit(plan, wishes)
      and lacks_scent(plan, wishes)
      and best_fruit_for_both(plan, spots, wishes) is some(idea) {
    spec before = plan
    adopt(edit plan, idea, wishes)
    prove has_fruit(plan)
    proof adviser_spec.scent_can_follow(before, idea.planting, plan, spots, wishes)
  }

  if lacks_fruit(plan, wishes) { _ = add_best(edit plan, fruit_plants(), spots, wishes) }
  if lacks_scent(plan, wishes) { _ = add_best(edit plan, scented_plants(), spots, wishes) }
}

// The best fruit that's scented itself, or that a scented plant could still follow.
fn best_fruit_for_both(plan: Plan, spots: [Spot], wishes: Wishes) -> Idea? {
  proved require are_surveyed(spots, plan.yard)
  claim if result is some(idea) {
    harvest(idea.planting.plant) is not none
      and could_plant(plan, idea.planting, wishes)
      and could_add(plan, idea.planting.plant, spots, wishes)
      and allows_scent(idea.planting, plan, spots, wishes)
  } else {
    not could_add_both(plan, spots, wishes)
  }

  ray = appeal.sitting_ray(plan.yard, wishes)
  followers = scented_options(plan, spots, wishes)
  fruits = fruit_plants()
  var ideas = List<Idea>()
  for index, plant in fruits {
    invariant every idea in ideas {
      harvest(idea.planting.plant) is not none
        and could_plant(plan, idea.planting, wishes)
        and could_add(plan, idea.planting.plant, spots, wishes)
        and allows_scent(idea.planting, plan, spots, wishes)
    }

    invariant if ideas.is_empty() {
      every tried in fruits[..index] {
        every spot in spots {
          first = Planting { plant: tried, spot: spot.point }
          not (could_plant(plan, first, wishes) and allows_scent(first, plan, spots, wishes))
        }
      }
    }

    if best_idea_allowing_scent(followers, plant, plan, spots, wishes, ray) is some(idea) {
      ideas.push(idea)
    }
  }

  ideas.max_by(idea => idea.points)
}

// The plant's best spot among those that allow scent, given all that could follow it.
fn best_idea_allowing_scent(
  followers: [Planting],
  plant: Plant,
  plan: Plan,
  spots: [Spot],
  wishes: Wishes,
  ray: Ray,
) -> Idea? {
  proved require are_surveyed(spots, plan.yard)
  proved require every planting: Planting {
    followers.has(planting) == is_scented_option(planting, plan, spots, wishes)
  }

  claim if result is some(idea) {
    could_plant(plan, idea.planting, wishes)
      and allows_scent(idea.planting, plan, spots, wishes)
      and any spot in spots { idea.planting == Planting { plant, spot: spot.point } }
  } else {
    every spot in spots {
      first = Planting { plant, spot: spot.point }
      not (could_plant(plan, first, wishes) and allows_scent(first, plan, spots, wishes))
    }
  }

  if scent(plant) != :unscented { return best_idea(plant, plan, spots, wishes, ray) }
  left =
    2 * plan.limit - plan.half_liters_poured_a_week() - half_liters_a_week(plant, plan.watering)
  affordable = followers.filter(second => half_liters_a_week(second.plant, plan.watering) <= left)
  best = try ranked_spots(plant, plan, spots, wishes, ray).first_where(spot => {
    leaves_a_place(plan, Planting { plant, spot: spot.point }, affordable)
  })

  idea_at(best, plant, plan, wishes, ray)
}

// Whether `first` can share the sun with the plan, and then leave room and sun for a follower.
fn leaves_a_place(plan: Plan, first: Planting, followers: [Planting]) -> Bool {
  claim result
    == (none_is_starved(plan.yard, plan.plantings + [first]) and any second in followers {
      not first.canopy().overlaps(second.canopy())
        and none_is_starved(plan.yard, plan.plantings + [first] + [second])
    })

  canopy = first.canopy()
  roomy = followers.filter(second => not canopy.overlaps(second.canopy()))
  if roomy.is_empty() or not plan.can_share_sun_with(first) { return false }
  roomy.any(second => none_starves_with_both(plan, first, second))
}

fn none_starves_with_both(plan: Plan, first: Planting, second: Planting) -> Bool {
  claim result == none_is_starved(plan.yard, plan.plantings + [first] + [second])

  // The newest is the likeliest to starve, so it's tried first.
  grown = plan.plantings + [first] + [second]
  for planting in reverse grown {
    if starves(plan.yard, plan.days, planting, grown) { return false }
  }

  true
}

// Every scented plant that could go in now but for shade, at every spot where it could.
fn scented_options(plan: Plan, spots: [Spot], wishes: Wishes) -> List<Planting> {
  proved require are_surveyed(spots, plan.yard)
  claim every planting: Planting {
    result.has(planting) == is_scented_option(planting, plan, spots, wishes)
  }

  var found = List<Planting>()
  scented = scented_plants()
  for index, plant in scented {
    invariant every planting: Planting {
      found.has(planting)
        == (scented[..index].has(planting.plant)
          and is_scented_option(planting, plan, spots, wishes))
    }

    options =
      open_spots(plant, plan, spots, wishes).map(spot => Planting { plant, spot: spot.point })
    prove every spot in spots {
      planting = Planting { plant, spot: spot.point }
      if could_but_for_shade(plan, planting, wishes) { options.has(planting) }
    } by {
      prove open_spots(plant, plan, spots, wishes).has(spot)
    }

    prove every planting in options {
      planting.plant == plant and is_scented_option(planting, plan, spots, wishes)
    }

    prove every planting: Planting {
      options.has(planting)
        == (planting.plant == plant and is_scented_option(planting, plan, spots, wishes))
    }

    found.extend(options)
  }

  found
}
