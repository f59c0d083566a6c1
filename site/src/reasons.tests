import ./rules/courtyard { Heights, example }
import ./rules/floor { Point }
import ./rules/plants { Plant }

fn at(plant: Plant, x: Int, y: Int) -> Planting {
  Planting { plant, spot: example().point_inside(x, y, 0) }
}

test "a place is named for the walls that the plant is beside" {
  yard = example()
  expect place(yard, at(:fern, 850, 760)) == "In the near right corner"
  expect place(yard, at(:rose, 70, 300)) == "By the left wall"
  expect place(yard, at(:jasmine, 870, 80)) == "On the right wall"
  expect place(yard, at(:rose, 300, 300)) == "In the open"
}

test "only what she wants is given as a reason" {
  lemon = at(:lemon, 700, 300)
  expect motives(example(), lemon, Wishes {})
    == ["Expect lemons for much of the year.", "It's fragrant by day, 3 m from a seat."]
  expect motives(example(), lemon, Wishes { scent: :indifferent, fruit: :indifferent }).is_empty()
}

// The afternoon sun is in the west, which is to the left.
test "a tree shades a seat only from the sun's side" {
  yard = Courtyard { ..example(), seats: [Point { x: 500, y: 400 }] }
  wishes = Wishes { sitting: :afternoon, fruit: :indifferent }
  expect motives(yard, at(:pomegranate, 300, 420), wishes)
    == ["It shades a seat on summer afternoons."]
  expect motives(yard, at(:pomegranate, 700, 420), wishes).is_empty()
}

test "she's told to buy a tree or a climber tall just when the floor is too dim for it" {
  two_stories = Courtyard {
    ..example(),
    heights: Heights { far: 700, right: 700, near: 700, left: 700 },
  }

  expect buying_tip(two_stories, at(:bitter_orange, 210, 170))
    == "Buy it tall. The floor here gets too little sun for it, and its hours are counted 3.6 m up."
  expect buying_tip(example(), at(:lemon, 270, 190)) is none

  // This floor has 4.5 to 5.1 h in summer. A star jasmine needs 2, and a grapevine 6.
  expect buying_tip(example(), at(:star_jasmine, 870, 550)) is none
  expect buying_tip(example(), at(:grapevine, 870, 550)) is not none
}

expect facts(:lemon) == "Tree · 4 m high · 2.4 m across · 50 L a week"
expect facts(:rose) == "Shrub · 1.2 m across · 20 L a week"

expect [(0, 24), (0, 3), (6, 24), (2, 5)]
    .map(((least, most)) => need(Hours { least: u8(least), most: u8(most) }))
    .join(", ")
  == "any amount, up to 3 h, 6 h or more, 2 to 5 h"
