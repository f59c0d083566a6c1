import random
import ./adviser { advise }
import ./courtyard { Courtyard, Heights, example }
import ./outcomes { outcome }
import ./plan { suits }
import ./samples { draw_courtyard, plants_for }
import ./survey { Survey }

test "a two-story riad gets fruit and scent" {
  heights = Heights { far: 700, right: 700, near: 700, left: 700 }
  chosen = plants_for(Courtyard { ..example(), heights }, Wishes {})
  expect chosen.any(plant => harvest(plant) is not none)
  expect chosen.any(plant => scent(plant) != :unscented)
}

// An olive and a lavender need 23 L, but watered every day they get 21 and 3.5 L.
test "fruit and scent go in together only if there's water for their rounded amounts" {
  (liters, expected): (plan.Liters, List<Plant>) =
    each((20, [:lavender]), (24, [:olive]), (25, [:olive, :lavender]))
  declined = Plant.all.filter(plant => plant is not :olive | :lavender)
  expect plants_for(example(), Wishes { liters, watering: :daily, declined }) == expected
}

test "favorites that fill the plan don't cost her the fruit and scent that she wants" {
  favorites: List<Plant> = [:clivia, :aspidistra, :acanthus, :aloe, :lady_palm, :fern]
  yard = Courtyard { ..example(), width: 1200, depth: 1200 }.with_height(:near, 900)
  chosen = plants_for(yard, Wishes { favorites, watering: :daily })
  expect chosen[..6] == favorites
  expect chosen.any(plant => harvest(plant) is not none)
  expect chosen.any(plant => scent(plant) != :unscented)
}

// In the first, the pomegranate has to leave its best spot. In the second, an olive would be the
// best fruit, but would take the whole floor. In the third, any fruit does. In the fourth, its
// shade would leave a lavender 5.6 h at most, wherever the two stood.
test "scarce room goes to fruit and scent together, or else to fruit" {
  (width, depth, expected): (courtyard.Side, courtyard.Side, List<Plant>) = each(
    (280, 280, [:pomegranate, :lavender, :aloe]),
    (300, 300, [:pomegranate, :lavender, :aloe]),
    (240, 240, [:pomegranate]),
    (280, 270, [:pomegranate, :aloe]),
  )
  heights = Heights { far: 50, right: 50, near: 50, left: 50 }
  yard = Courtyard { location: example().location, bearing: 0, width, depth, heights }
  expect plants_for(yard, Wishes { liters: 40 }) == expected
}

// This asks `Plan.add` about one spot after another, and takes none of the adviser's shortcuts.
fn ways_to_add(plant: Plant, plan: Plan, surveyed: Survey) -> List<Plan> {
  surveyed.spots.filter_map(spot => {
    planting = Planting { plant, spot: spot.point }
    if not plan.has_room_for(planting) or not suits(plant, spot.sun_for(plant)) { return none }
    var longer = copy plan
    longer.add(planting) catch _ { return none }
    longer
  })
}

test "she gets an olive and a lavender together just when some two spots suit them both" {
  set_time_limit(120s)
  wishes = Wishes { declined: Plant.all.filter(plant => plant is not :olive | :lavender) }
  var rng = random.new(4), both = 0, parted_by_shade = 0
  for _ in 0..20 {
    yard =
      draw_courtyard(edit rng, heights: (50, 299), sides: (410, 469), location: example().location)
    surveyed = Survey(yard)
    olives = ways_to_add(:olive, Plan(yard, 150, :weekly), surveyed)
    is_possible = olives.any(plan => not ways_to_add(:lavender, plan, surveyed).is_empty())
    plan = advise(surveyed, wishes)
    expect (plan.plantings.size == 2) == is_possible
    if is_possible { both += 1 }
    if outcome(:lavender, plan, surveyed, wishes) == :too_shady { parted_by_shade += 1 }
  }

  expect both > 0 and parted_by_shade > 0
}
