import ./rules/courtyard { Heights, example }
import ./rules/floor { Point }
import ./rules/plants { Plant }
import ./rules/trees { Tree }
import ./rules/samples { at }

test "a place is named for the walls that the plant is beside" {
  yard = example()
  expect place(yard, at(:fern, 850, 760)) == "In the near right corner"
  expect place(yard, at(:rose, 70, 300)) == "By the left wall"
  expect place(yard, at(:jasmine, 870, 80)) == "On the right wall"
  expect place(yard, at(:rose, 300, 300)) == "In the open"
}

test "only what she wants is given as a reason" {
  lemon = at(:lemon, 700, 300)
  expect motives(example(), lemon, Wishes {})
    == ["Expect lemons for much of the year.", "It's fragrant by day, 3 m from a seat."]
  expect motives(example(), lemon, Wishes { scent: :indifferent, fruit: :indifferent }).is_empty()
}

// The afternoon sun is in the west, which is to the left.
test "a tree shades a seat only from the sun's side" {
  yard = Courtyard { ..example(), seats: [Point { x: 500, y: 400 }] }
  wishes = Wishes { sitting: :afternoon, fruit: :indifferent }
  expect motives(yard, at(:pomegranate, 300, 420), wishes)
    == ["It shades a seat on summer afternoons."]
  expect motives(yard, at(:pomegranate, 700, 420), wishes).is_empty()
}

// At 15:00 the sun is 49.5° up, so a ray from a head 1.2 m up reaches a pomegranate's middle, 2.8 m
// up, after 1.37 m of floor. It still touches the crown 1.58 m to either side of that.
test "a seat's shade is judged by the tree's own crown, for a head 1.2 m up" {
  yard = Courtyard { ..example(), bearing: 0, seats: [Point { x: 700, y: 400 }] }
  ray = appeal.sitting_ray(yard, Wishes { sitting: :afternoon })
  expect appeal.shades_a_seat(yard, at(:pomegranate, 410, 400), ray)
  expect not appeal.shades_a_seat(yard, at(:pomegranate, 400, 400), ray)
  expect appeal.shades_a_seat(yard, at(:olive, 320, 400), ray)

  // It gets no credit for a seat that her own tree shades already.
  expect not appeal.shades_a_seat(
    Courtyard { ..yard, trees: [lemon_sized(560, 400)] },
    at(:olive, 320, 400),
    ray,
  )
}

fn lemon_sized(x: Int, y: Int, is_evergreen: Bool = true) -> Tree {
  Tree { trunk: example().point_inside(x, y, 0), height: 400, spread: 240, is_evergreen }
}

test "her tree gets the credit for shade that the walls alone wouldn't give" {
  yard = Courtyard { ..example(), trees: [lemon_sized(270, 190)] }
  expect motives(yard, at(:acanthus, 120, 90), Wishes {})
    == ["Your tree keeps the worst of the summer sun off it."]
  expect motives(yard, at(:acanthus, 600, 750), Wishes {})
    == ["The walls keep the worst of the summer sun off it."]
}

fn notes_for(trees: List<Tree>, plantings: [Planting]) -> List<Text> {
  var plan = Plan(Courtyard { ..example(), trees }, 1000, :weekly)
  for planting in plantings {
    plan.add(planting) catch e { panic("{planting.plant.name} was refused") }
  }

  plantings.map(planting => shade_note(plan, planting) else "")
}

test "a card names the trees that take some of its hours, and no others" {
  jasmine = at(:star_jasmine, 870, 550)
  expect notes_for([], [at(:lemon, 270, 190), jasmine, at(:pomegranate, 390, 630)])
    == ["", "These hours allow for the shade of the pomegranate.", ""]
  expect notes_for([lemon_sized(390, 630)], [jasmine])
    == ["These hours allow for the shade of your tree."]
}

test "two trees that take the same hours are both named" {
  trees: List<Tree> = [lemon_sized(270, 190), lemon_sized(390, 630), lemon_sized(390, 630)]
  expect notes_for(trees, [at(:star_jasmine, 870, 550)])
    == ["These hours allow for the shade of your tree B and your tree C."]
}

test "a tree that's only in the way in winter isn't named if it's bare then" {
  is_evergreen = each(false, true)
  expect (notes_for([lemon_sized(390, 630, is_evergreen)], [at(:myrtle, 390, 190)]) != [""])
    == is_evergreen
}

test "she's told to buy a tree or a climber tall just when the floor is too dim for it" {
  two_stories = Courtyard {
    ..example(),
    heights: Heights { far: 700, right: 700, near: 700, left: 700 },
  }

  expect buying_tip(two_stories, at(:bitter_orange, 210, 170))
    == "Buy it tall. The floor here gets too little sun for it, and its hours are counted 3.6 m up."
  expect buying_tip(example(), at(:lemon, 270, 190)) is none

  // This floor has 4.5 to 5.1 h in summer. A star jasmine needs 2, and a grapevine 6.
  expect buying_tip(example(), at(:star_jasmine, 870, 550)) is none
  expect buying_tip(example(), at(:grapevine, 870, 550)) is not none
}

expect facts(:lemon) == "Tree · 4 m high · 2.4 m across · 50 L a week"
expect facts(:rose) == "Shrub · 1.2 m across · 20 L a week"

expect [(0, 24), (0, 3), (6, 24), (2, 5)]
    .map(((least, most)) => need(Hours { least: u8(least), most: u8(most) }))
    .join(", ")
  == "any amount, up to 3 h, 6 h or more, 2 to 5 h"
