import ./rules/courtyard { example }
import ./rules/floor { Point }
import ./rules/plants { Plant }

fn at(plant: Plant, x: Int, y: Int) -> Planting {
  Planting { plant, spot: example().point_inside(x, y, 0) }
}

test "a place is named for the walls that the plant is beside" {
  yard = example()
  expect place(yard, at(:fern, 850, 760)) == "In the near right corner"
  expect place(yard, at(:rose, 70, 300)) == "By the left wall"
  expect place(yard, at(:jasmine, 870, 80)) == "On the right wall"
  expect place(yard, at(:rose, 300, 300)) == "In the open"
}

test "only what she wants is given as a reason" {
  lemon = at(:lemon, 700, 300)
  expect motives(example(), lemon, Wishes {})
    == ["Expect lemons for much of the year.", "It's fragrant by day, 3 m from a seat."]
  expect motives(example(), lemon, Wishes { scent: :indifferent, fruit: :indifferent }).is_empty()
}

// The afternoon sun is in the west, which is to the left.
test "a tree shades a seat only from the sun's side" {
  yard = Courtyard { ..example(), seats: [Point { x: 500, y: 400 }] }
  wishes = Wishes { sitting: :afternoon, fruit: :indifferent }
  expect motives(yard, at(:pomegranate, 300, 420), wishes)
    == ["It shades a seat on summer afternoons."]
  expect motives(yard, at(:pomegranate, 700, 420), wishes).is_empty()
}

expect [(0, 24), (0, 3), (6, 24), (2, 5)]
    .map(((least, most)) => need(Hours { least: u8(least), most: u8(most) }))
    .join(", ")
  == "any amount, up to 3 h, 6 h or more, 2 to 5 h"
