import ./almanac
import ./courtyard { Heights, example }
import ./light { SunRange }
import ./samples { at }
import ./trees { Tree, TreeHeight, TreeSpread }

test "a spot has to suit a plant in both seasons" {
  var plan = Plan(Courtyard { ..example(), has_fountain: false }, 500, :weekly)

  // The middle has 6.3 to 7.2 hours in summer and none in winter, which only a shrub that's bare
  // can take.
  expect plan.add(at(:rosemary, 450, 400)) fails :wrong_light
  plan.add(at(:rose, 450, 400))

  // The near left corner is sunless in winter, but has 5.2 hours in June.
  expect plan.add(at(:fern, 50, 750)) fails :wrong_light
  plan.add(at(:fern, 850, 750))
}

test "a plant keeps its full-grown width out of a doorway" {
  var plan = Plan(example(), 500, :weekly)

  // The near doorway ends 270 cm from the left wall, and a fern reaches 40 cm from its spot.
  expect plan.add(at(:fern, 309, 760)) fails :no_room
  expect plan.has_room_for(at(:fern, 310, 760))
}

test "the water may reach the limit, but not pass it" {
  var plan = Plan(example(), 15, :weekly)
  plan.add(at(:fern, 850, 750))
  expect plan.add(at(:aspidistra, 770, 760)) fails :too_thirsty
  plan.add(at(:clivia, 770, 760))
  expect plan.liters_needed_a_week() == 15
}

// A fern and a clivia need 15 L. Watered every day, they get 14 and 3.5 L.
test "the limit counts what she pours, and not just what the plants need" {
  limit: Liters = each(17, 18)
  var plan = Plan(example(), limit, :daily)
  plan.add(at(:fern, 850, 750))
  if limit == 17 {
    expect plan.add(at(:clivia, 770, 760)) fails :too_thirsty
  } else {
    plan.add(at(:clivia, 770, 760))
    expect plan.liters_needed_a_week() == 15 and plan.half_liters_poured_a_week() == 35
  }
}

test "plants don't grow into each other, a seat or the fountain" {
  var plan = Plan(example(), 500, :weekly)
  plan.add(at(:fern, 850, 750))
  expect plan.add(at(:clivia, 790, 750)) fails :no_room
  expect plan.add(at(:clivia, 700, 690)) fails :no_room
  expect plan.add(at(:pomegranate, 450, 400)) fails :no_room
}

test "a climber needs a high wall beside it, and a shrub needs to stand clear" {
  yard = example()
  expect fits_between_walls(yard, at(:jasmine, 30, 400))
  expect not fits_between_walls(yard, at(:jasmine, 100, 400))
  expect not fits_between_walls(yard, at(:jasmine, 30, 60))
  expect not fits_between_walls(yard.with_height(:left, 150), at(:jasmine, 30, 400))
  expect not fits_between_walls(yard, at(:rose, 30, 400))
  expect fits_between_walls(yard, at(:rose, 60, 400))
}

// The rose would get 5.9, 3.5 and 1.1 h of its 5, and August gives the rosemary 5.7 h of its 6.
test "a spot has to keep its sun until August" {
  var plan = Plan(example(), 500, :weekly)
  expect plan.add(at(:rose, 510, 730)) fails :wrong_light
  expect plan.add(at(:rosemary, 660, 130)) fails :wrong_light
  plan.add(at(:rosemary, 240, 270))
}

fn sun(winter: light.Minutes, least: light.Minutes, most: light.Minutes) -> Exposure {
  Exposure { winter, summer: SunRange { least, most } }
}

fn sun_today(yard: Courtyard, planting: Planting) -> Exposure {
  exposure(yard, planting.spot, FourDays(yard), planting.plant.light_height())
}

test "a tree's light is counted at the middle of its crown, and a climber's 1.8 m up" {
  expect sun_today(example(), at(:lemon, 270, 190)) == sun(438, 552, 576)
  expect sun_today(example(), at(:star_jasmine, 870, 550)) == sun(84, 330, 366)
  var plan = Plan(example(), 500, :weekly)
  plan.add(at(:lemon, 270, 190))
}

test "an orange grows up into the light of a two-story riad" {
  yard = Courtyard { ..example(), heights: Heights { far: 700, right: 700, near: 700, left: 700 } }
  orange = at(:bitter_orange, 210, 170)
  expect sun_today(yard, orange) == sun(294, 384, 414)
  expect exposure(yard, orange.spot, FourDays(yard)).winter == 0
  var plan = Plan(yard, 500, :weekly)
  plan.add(orange)
}

fn sun_among(planting: Planting, plantings: [Planting]) -> Exposure {
  grown_sun(example(), FourDays(example()), planting, plantings)
}

fn with_evergreen(x: Int, y: Int, height: TreeHeight, spread: TreeSpread) -> Courtyard {
  trunk = example().point_inside(x, y, 0)
  Courtyard { ..example(), trees: [Tree { trunk, height, spread, is_evergreen: true }] }
}

fn may_stand(yard: Courtyard, plantings: [Planting]) -> Bool {
  var plan = Plan(yard, 1000, :weekly)
  for planting in plantings {
    plan.add(planting) catch _ { return false }
  }

  true
}

test "her own tree can keep a plant from scorching" {
  acanthus = at(:acanthus, 120, 90)
  expect sun_today(example(), acanthus).summer.most == 306
  expect not may_stand(example(), [acanthus])

  // A planned one can't, since it takes years to grow.
  lemon = at(:lemon, 270, 190)
  expect sun_among(acanthus, [lemon]).summer == SunRange { least: 138, most: 144 }
  expect may_stand(example(), [lemon]) and not may_stand(example(), [lemon, acanthus])

  yard = with_evergreen(270, 190, 400, 240)
  expect sun_today(yard, acanthus).summer == SunRange { least: 138, most: 144 }
  expect may_stand(yard, [acanthus])
}

test "a shrub may stand under a crown that starts 1.5 m up, but not by the trunk" {
  expect may_stand(with_evergreen(250, 250, 600, 400), [at(:acanthus, 240, 170)])
  expect may_stand(with_evergreen(250, 250, 550, 400), [at(:acanthus, 240, 170)])
  expect not Plan(with_evergreen(250, 250, 540, 400), 500, :weekly)
    .has_room_for(at(:acanthus, 240, 170))

  plan = Plan(with_evergreen(250, 250, 600, 400), 500, :weekly)
  expect not plan.has_room_for(at(:acanthus, 240, 190))
  expect plan.has_room_for(at(:acanthus, 250, 170)) and plan.has_room_for(at(:clivia, 250, 190))
  expect not plan.has_room_for(at(:acanthus, 250, 171))
}

test "no tree or climber stands under her tree, however high its crown" {
  yard = with_evergreen(250, 250, each(600, 1500), 400)
  expect crowds_her_trees(yard, at(:lemon, 569, 250))
  expect not crowds_her_trees(yard, at(:lemon, 570, 250))
  expect crowds_her_trees(yard, at(:jasmine, 30, 250))
}

test "a tree that has slid takes its room where it stands" {
  yard = Courtyard { ..with_evergreen(800, 700, 300, 200), width: 600 }
  expect crowds_her_trees(yard, at(:aloe, 441, 700))
    and not crowds_her_trees(yard, at(:aloe, 440, 700))
}

test "each tree of the list grows to its own size, and nothing else has a crown" {
  planting = at(each(Plant.all), 300, 300)
  expect planting.tree() == almanac.grown_tree(planting.plant, planting.spot)
  expect planting.plant.light_height() == almanac.leaf_height(planting.plant)
}

test "a tree shades its neighbors, but never itself" {
  (lemon, jasmine) = (at(:lemon, 270, 190), at(:star_jasmine, 870, 550))
  plantings = [lemon, jasmine, at(:pomegranate, 390, 630)]
  expect may_stand(example(), plantings)
  expect sun_among(lemon, plantings) == sun(438, 552, 576)
  expect sun_among(jasmine, plantings) == sun(84, 282, 324)
}

test "a lemon can't take a rosemary's winter sun, whichever is first, but a bare tree takes none" {
  (rosemary, lemon) = (at(:rosemary, 390, 170), at(:lemon, 390, 630))
  expect sun_among(rosemary, []).winter == 240 and sun_among(rosemary, [lemon]).winter == 126

  var plan = Plan(example(), 500, :weekly)
  plan.add(rosemary)
  expect plan.add(lemon) fails :casts_shade
  plan.add(at(:pomegranate, 390, 630))

  plan = Plan(example(), 500, :weekly)
  plan.add(lemon)
  expect plan.add(rosemary) fails :too_shady
}
