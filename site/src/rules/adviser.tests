import random
import ./courtyard { Courtyard, Heights, Location, example }
import ./floor { Point }
import ./trees { Tree }
import ./samples { draw_courtyard }

fn plants_for(yard: Courtyard, wishes: Wishes) -> List<Plant> {
  advise(Survey(yard), wishes).plantings.map(planting => planting.plant)
}

test "the example gets fruit, an evening scent and something for its dark corner" {
  chosen = plants_for(example(), Wishes {})
  expect chosen.size == 6
  expect chosen.any(plant => harvest(plant) is not none)
  expect chosen.any(plant => scent(plant) == :by_night)
  expect chosen.any(appeal.loves_shade)
}

test "someone who wants neither scent nor fruit gets neither" {
  chosen = plants_for(example(), Wishes { scent: :unwanted, fruit: :unwanted })
  expect chosen.size >= 3
  expect chosen.all(plant => harvest(plant) is none and scent(plant) == :unscented)
}

test "a two-story riad gets fruit and scent" {
  heights = Heights { far: 700, right: 700, near: 700, left: 700 }
  chosen = plants_for(Courtyard { ..example(), heights }, Wishes {})
  expect chosen.any(plant => harvest(plant) is not none)
  expect chosen.any(plant => scent(plant) != :unscented)
}

test "her own tree uses none of her liters" {
  tree = Tree { trunk: Point { x: 800, y: 700 }, height: 200, spread: 100, is_evergreen: true }
  expect plants_for(Courtyard { ..example(), trees: [tree] }, Wishes { liters: 2 }) == [:aloe]
}

test "the bottom of a well gets only plants that love shade" {
  heights = Heights { far: 1500, right: 1500, near: 1500, left: 1500 }
  well = Courtyard {
    ..example(),
    width: 300,
    depth: 300,
    heights,
    doors: [],
    seats: [],
    has_fountain: false,
  }

  chosen = plants_for(well, Wishes {})
  expect chosen.size == 3 and chosen.all(appeal.loves_shade)
}

// That spot gets no sun on 21 June, but 3.7 h on 21 August, and a clivia can bear 2.
test "in the tropics, a plant that loves shade is kept out of the late summer's sun" {
  oaxaca = Courtyard {
    ..example(),
    location: Location { latitude: 1706, longitude: -9673 },
    bearing: 0,
    heights: Heights { far: 700, right: 700, near: 700, left: 700 },
  }

  expect not has_right_light(oaxaca, Planting { plant: :clivia, spot: Point { x: 30, y: 70 } })

  // No other spot is dim enough either.
  (surveyed, wishes) = (Survey(oaxaca), Wishes { favorites: [:clivia] })
  expect outcome(:clivia, advise(surveyed, wishes), surveyed, wishes) == :no_light
}

test "no water means no plants, and two liters mean an aloe" {
  expect plants_for(example(), Wishes { liters: 0 }).is_empty()
  expect plants_for(example(), Wishes { liters: 2 }) == [:aloe]
}

// A lemon needs 50 L, but 8 L a day come to 56 L.
test "a favorite is left out if its rounded amounts would pass her limit" {
  (liters, expected): (plan.Liters, Outcome) = each((55, :too_thirsty), (56, :chosen))
  (surveyed, wishes) = (Survey(example()), Wishes { liters, watering: :daily, favorites: [:lemon] })
  expect outcome(:lemon, advise(surveyed, wishes), surveyed, wishes) == expected
}

// An olive and a lavender need 23 L, but watered every day they get 21 and 3.5 L.
test "fruit and scent go in together only if there's water for their rounded amounts" {
  (liters, expected): (plan.Liters, List<Plant>) =
    each((20, [:lavender]), (24, [:olive]), (25, [:olive, :lavender]))
  declined = Plant.all.filter(plant => plant is not :olive | :lavender)
  expect plants_for(example(), Wishes { liters, watering: :daily, declined }) == expected
}

test "favorites go first, in the order that she asked, while the water lasts" {
  wishes = Wishes { liters: 70, favorites: [:bitter_orange, :pomegranate, :rosemary] }
  expect plants_for(example(), wishes)[..2] == [Plant.bitter_orange, :rosemary]
}

test "favorites that fill the plan don't cost her the fruit and scent that she wants" {
  favorites: List<Plant> = [:clivia, :aspidistra, :acanthus, :aloe, :lady_palm, :fern]
  yard = Courtyard { ..example(), width: 1200, depth: 1200 }.with_height(:near, 900)
  chosen = plants_for(yard, Wishes { favorites, watering: :daily })
  expect chosen[..6] == favorites
  expect chosen.any(plant => harvest(plant) is not none)
  expect chosen.any(plant => scent(plant) != :unscented)
}

// In the first, the pomegranate has to leave its best spot. In the second, an olive would be the
// best fruit, but would take the whole floor. In the third, any fruit does. In the fourth, its
// shade would leave a lavender 5.6 h at most, wherever the two stood.
test "scarce room goes to fruit and scent together, or else to fruit" {
  (width, depth, expected): (courtyard.Side, courtyard.Side, List<Plant>) = each(
    (280, 280, [:pomegranate, :lavender, :aloe]),
    (300, 300, [:pomegranate, :lavender, :aloe]),
    (240, 240, [:pomegranate]),
    (280, 270, [:pomegranate, :aloe]),
  )
  heights = Heights { far: 50, right: 50, near: 50, left: 50 }
  yard = Courtyard { location: example().location, bearing: 0, width, depth, heights }
  expect plants_for(yard, Wishes { liters: 40 }) == expected
}

test "a tree goes between an afternoon seat and the sun" {
  yard = Courtyard { ..example(), seats: [Point { x: 750, y: 300 }], has_fountain: false }
  wishes = Wishes { sitting: :afternoon, scent: :indifferent, favorites: [:pomegranate] }
  tree = advise(Survey(yard), wishes).plantings[0]
  expect appeal.shades_a_seat(yard, tree, appeal.sitting_ray(yard, wishes))
  expect tree.spot.x < 600
}

// This is the test that an adviser who gave up early, or gave a false excuse, would fail.
test "a plan is short only if nothing else could go anywhere" (yard: Courtyard, wishes: Wishes) {
  set_time_limit(120s)
  surveyed = Survey(yard)
  plan = advise(surveyed, wishes)
  is_short = plan.plantings.size < plants_to_choose(Int(yard.width) * yard.depth / 10_000)
  for plant in Plant.all {
    expect plan.plantings.count(planting => planting.plant == plant) <= 1
    if is_short or wishes.favorites.has(plant) {
      expect outcome(plant, plan, surveyed, wishes) != :would_fit
    }
  }
}

// Turning down all that comes after a favorite leaves the plan as it stood at that one's turn.
test "a favorite's reason is the one that it would get if nothing were planted after it" {
  set_time_limit(120s)
  var rng = random.new(5), reasons = Set<Outcome>()
  for _ in 0..40 {
    yard = Courtyard { ..example(), width: 500 + rng.below(400), depth: 500 + rng.below(400) }
    var favorites = Plant.all.list()
    rng.shuffle(edit favorites)
    favorites.truncate(1 + rng.below(16))
    (surveyed, wishes) = (Survey(yard), Wishes { liters: rng.below(300), favorites })
    plan = advise(surveyed, wishes)
    for turn, plant in favorites {
      if plan.has(plant) { continue }
      so_far = favorites[..turn + 1].list()
      cut_short = Wishes {
        ..wishes,
        favorites: so_far,
        declined: Plant.all.filter(it => not so_far.has(it)),
      }

      reason = outcome(plant, plan, surveyed, wishes)
      expect reason == outcome(plant, advise(surveyed, cut_short), surveyed, cut_short)
      reasons.add(reason)
    }
  }

  expect [Outcome.no_room, :too_thirsty, :too_shady].all(reason => reasons.has(reason))
}

// This asks `Plan.add` about one spot after another, and takes none of the adviser's shortcuts.
fn ways_to_add(plant: Plant, plan: Plan, surveyed: Survey) -> List<Plan> {
  surveyed.spots.filter_map(spot => {
    planting = Planting { plant, spot: spot.point }
    if not plan.has_room_for(planting) or not suits(plant, spot.sun_for(plant)) { return none }
    var longer = copy plan
    longer.add(planting) catch _ { return none }
    longer
  })
}

test "she gets an olive and a lavender together just when some two spots suit them both" {
  set_time_limit(120s)
  wishes = Wishes { declined: Plant.all.filter(plant => plant is not :olive | :lavender) }
  var rng = random.new(4), both = 0, parted_by_shade = 0
  for _ in 0..20 {
    yard =
      draw_courtyard(edit rng, heights: (50, 299), sides: (410, 469), location: example().location)
    surveyed = Survey(yard)
    olives = ways_to_add(:olive, Plan(yard, 150, :weekly), surveyed)
    is_possible = olives.any(plan => not ways_to_add(:lavender, plan, surveyed).is_empty())
    plan = advise(surveyed, wishes)
    expect (plan.plantings.size == 2) == is_possible
    if is_possible { both += 1 }
    if outcome(:lavender, plan, surveyed, wishes) == :too_shady { parted_by_shade += 1 }
  }

  expect both > 0 and parted_by_shade > 0
}

// These are the smallest and the largest floor for each number of plants.
expect [4, 11, 12, 29, 30, 59, 60, 149, 150, 400].map(area => plants_to_choose(area))
  == [3, 3, 4, 4, 5, 5, 6, 6, 8, 8]
