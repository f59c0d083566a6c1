import ./appeal
import ./courtyard { Courtyard, Heights, Location, example }
import ./floor { Point }
import ./outcomes { Outcome, outcome }
import ./plan { Planting, has_right_light }
import ./samples { plants_for }
import ./trees { Tree }

test "the example gets fruit, an evening scent and something for its dark corner" {
  chosen = plants_for(example(), Wishes {})
  expect chosen.size == 6
  expect chosen.any(plant => harvest(plant) is not none)
  expect chosen.any(plant => scent(plant) == :by_night)
  expect chosen.any(appeal.loves_shade)
}

test "someone who wants neither scent nor fruit gets neither" {
  chosen = plants_for(example(), Wishes { scent: :unwanted, fruit: :unwanted })
  expect chosen.size >= 3
  expect chosen.all(plant => harvest(plant) is none and scent(plant) == :unscented)
}

test "her own tree uses none of her liters" {
  tree = Tree { trunk: Point { x: 800, y: 700 }, height: 200, spread: 100, is_evergreen: true }
  expect plants_for(Courtyard { ..example(), trees: [tree] }, Wishes { liters: 2 }) == [:aloe]
}

test "the bottom of a well gets only plants that love shade" {
  heights = Heights { far: 1500, right: 1500, near: 1500, left: 1500 }
  well = Courtyard {
    ..example(),
    width: 300,
    depth: 300,
    heights,
    doors: [],
    seats: [],
    has_fountain: false,
  }

  chosen = plants_for(well, Wishes {})
  expect chosen.size == 3 and chosen.all(appeal.loves_shade)
}

// That spot gets no sun on 21 June, but 3.7 h on 21 August, and a clivia can bear 2.
test "in the tropics, a plant that loves shade is kept out of the late summer's sun" {
  oaxaca = Courtyard {
    ..example(),
    location: Location { latitude: 1706, longitude: -9673 },
    bearing: 0,
    heights: Heights { far: 700, right: 700, near: 700, left: 700 },
  }

  expect not has_right_light(oaxaca, Planting { plant: :clivia, spot: Point { x: 30, y: 70 } })

  // No other spot is dim enough either.
  (surveyed, wishes) = (Survey(oaxaca), Wishes { favorites: [:clivia] })
  expect outcome(:clivia, advise(surveyed, wishes), surveyed, wishes) == :no_light
}

test "no water means no plants, and two liters mean an aloe" {
  expect plants_for(example(), Wishes { liters: 0 }).is_empty()
  expect plants_for(example(), Wishes { liters: 2 }) == [:aloe]
}

// A lemon needs 50 L, but 8 L a day come to 56 L.
test "a favorite is left out if its rounded amounts would pass her limit" {
  (liters, expected): (plan.Liters, Outcome) = each((55, :too_thirsty), (56, :chosen))
  (surveyed, wishes) = (Survey(example()), Wishes { liters, watering: :daily, favorites: [:lemon] })
  expect outcome(:lemon, advise(surveyed, wishes), surveyed, wishes) == expected
}

test "favorites go first, in the order that she asked, while the water lasts" {
  wishes = Wishes { liters: 70, favorites: [:bitter_orange, :pomegranate, :rosemary] }
  expect plants_for(example(), wishes)[..2] == [Plant.bitter_orange, :rosemary]
}

test "a tree goes between an afternoon seat and the sun" {
  yard = Courtyard { ..example(), seats: [Point { x: 750, y: 300 }], has_fountain: false }
  wishes = Wishes { sitting: :afternoon, scent: :indifferent, favorites: [:pomegranate] }
  tree = advise(Survey(yard), wishes).plantings[0]
  expect appeal.shades_a_seat(yard, tree, appeal.sitting_ray(yard, wishes))
  expect tree.spot.x < 600
}

// This is the test that an adviser who gave up early, or gave a false excuse, would fail.
test "a plan is short only if nothing else could go anywhere" (yard: Courtyard, wishes: Wishes) {
  set_time_limit(120s)
  surveyed = Survey(yard)
  plan = advise(surveyed, wishes)
  is_short = plan.plantings.size < plants_to_choose(Int(yard.width) * yard.depth / 10_000)
  for plant in Plant.all {
    expect plan.plantings.count(planting => planting.plant == plant) <= 1
    if is_short or wishes.favorites.has(plant) {
      expect outcome(plant, plan, surveyed, wishes) != :would_fit
    }
  }
}

// These are the smallest and the largest floor for each number of plants.
expect [4, 11, 12, 29, 30, 59, 60, 149, 150, 400].map(area => plants_to_choose(area))
  == [3, 3, 4, 4, 5, 5, 6, 6, 8, 8]
