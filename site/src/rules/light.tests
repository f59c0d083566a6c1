import random
import ./almanac
import ./courtyard { Heights, Location, example }
import ./samples { draw_courtyard }

// These figures first came from a separate program, and the almanac has to give them too.
test "the example's corners and middle get the sun that was worked out for them" {
  (x, y, expected) = each(
    (50, 50, [228, 282, 174]),
    (850, 50, [138, 240, 312]),
    (850, 750, [0, 0, 72]),
    (50, 750, [0, 12, 312]),
    (450, 400, [0, 342, 432]),
  )
  yard = example()
  expect Season.all.map(
    season => Int(sun_minutes(yard, Point { x, y }, day_for_season(yard, season)))
  ) == expected
  for index, month in [12, 3, 6] {
    expect almanac.minutes_of_sun(yard, Point { x, y }, month).allows(expected[index])
  }
}

test "a spot's summer runs from the least of its three days to the most" {
  (x, y, winter, least, most) = each((510, 730, 0, 66, 354), (240, 270, 234, 366, 396))
  yard = example()
  expect exposure(yard, Point { x, y }, FourDays(yard))
    == Exposure { winter, summer: SunRange { least, most } }
}

test "any spot of any courtyard gets the almanac's hours, in any month" (
  yard: Courtyard,
  point: Point,
  elevation: Elevation,
  month: Month,
) {
  spot = yard.point_inside(point.x, point.y, 1)
  for height in [0, elevation] {
    expect almanac.minutes_of_sun(yard, spot, month, height)
      .allows(sun_minutes(yard, spot, day_for_month(yard, month), height))
  }
}

test "ordinary courtyards get the almanac's hours, and it's seldom in any doubt" {
  var rng = random.new(1), sunny = 0, in_doubt = 0
  for _ in 0..500 {
    yard = draw_courtyard(edit rng, heights: (50, 649))
    spot = Point { x: 1 + rng.below(yard.width - 1), y: 1 + rng.below(yard.depth - 1) }
    month = Month(1 + rng.below(12))
    count = almanac.minutes_of_sun(yard, spot, month)
    expect count.allows(sun_minutes(yard, spot, day_for_month(yard, month)))
    if count.least > 0 { sunny += 1 }
    if count.least < count.most { in_doubt += 1 }
  }

  // The slack is about a fifteenth of a step across, and a day's sun has two ends, so about one day
  // in seven is in doubt.
  expect sunny > 350 and in_doubt < 100
}

test "ordinary trees take the hours that the almanac says, at any height" {
  var rng = random.new(2), shaded = 0
  for _ in 0..300 {
    trees = List.filled_by(1 + rng.below(3), _ => {
      spread = 100 + rng.below(500)
      Tree {
        trunk: Point { x: rng.below(1000), y: rng.below(1000) },
        height: max(200, spread) + rng.below(400),
        spread,
        is_evergreen: rng.below(2) == 0,
      }
    })

    treeless = Courtyard {
      ..example(),
      location: Location { latitude: rng.below(12_001) - 6000, longitude: 0 },
      bearing: rng.below(360),
    }

    yard = Courtyard { ..treeless, trees }
    spot = Point { x: 1 + rng.below(899), y: 1 + rng.below(799) }
    (height, day) = (Elevation(rng.below(400)), day_for_month(yard, Month(1 + rng.below(12))))
    minutes = sun_minutes(yard, spot, day, height)
    expect almanac.minutes_of_sun(yard, spot, day.month, height).allows(minutes)
    if minutes < sun_minutes(treeless, spot, day, height) { shaded += 1 }
  }

  expect shaded > 100
}

test "several heights at once get the sun that each would alone" (
  yard: Courtyard,
  point: Point,
  extra: Elevation,
) {
  (spot, days) = (yard.point_inside(point.x, point.y, 1), FourDays(yard))
  heights: List<Elevation> = [0, 360, 180, extra]
  expect exposures_at(heights, yard, spot, days)
    == heights.map(height => exposure(yard, spot, days, height))
}

test "a tree that isn't evergreen is bare for just the three months of winter" {
  (latitude, bare) = each((3163, [1, 2, 12]), (0, [1, 2, 12]), (-3392, [6, 7, 8]))
  tree = Tree { trunk: Point { x: 250, y: 250 }, height: 600, spread: 400, is_evergreen: false }
  yard = Courtyard { ..example(), location: Location { latitude, longitude: 0 }, trees: [tree] }
  for month in 1..=12 { expect crowns_in(yard, month).is_empty() == bare.has(month) }
}

test "a sun at 45 degrees casts a shadow as long as the wall is high" {
  yard = example()
  from_the_left = Ray { across: -70_711, along: 0, up: 70_711 }
  expect not clears_walls(yard, Point { x: 399, y: 400 }, from_the_left)
  expect clears_walls(yard, Point { x: 400, y: 400 }, from_the_left)
}

test "a sun that's straight overhead lights everything, and one that has set lights nothing" (
  spot: Point,
) {
  yard = example()
  inside = yard.point_inside(spot.x, spot.y, 0)
  expect clears_walls(yard, inside, Ray { across: 0, along: 0, up: 100_000 })
  expect not clears_walls(yard, inside, Ray { across: 0, along: 0, up: -100_000 })
}

test "south of the equator, the winter sun falls at the foot of the south wall" {
  heights = Heights { far: 300, right: 300, near: 300, left: 300 }
  yard = Courtyard {
    ..example(),
    location: Location { latitude: -3392, longitude: 1842 },
    bearing: 0,
    heights,
  }

  winter = day_for_season(yard, :winter)
  expect sun_minutes(yard, Point { x: 450, y: 50 }, winter) == 0
  expect sun_minutes(yard, Point { x: 450, y: 750 }, winter) > 240
}

test "each season's day is taken from its own month, in either hemisphere" {
  (latitude, months) = each((3163, [12, 3, 6]), (0, [12, 3, 6]), (-3392, [6, 9, 12]))
  yard = Courtyard { ..example(), location: Location { latitude, longitude: 0 } }
  for index, season in Season.all {
    expect day_for_season(yard, season) == day_for_month(yard, Month(months[index]))
  }
}

// The same courtyard, as she'd describe it with her back to the left wall.
fn turned(yard: Courtyard) -> Courtyard {
  Heights { far, right, near, left } = yard.heights
  Courtyard {
    ..copy yard,
    bearing: (yard.bearing + 90) % 360,
    width: yard.depth,
    depth: yard.width,
    heights: Heights { far: right, right: near, near: left, left: far },
    trees: yard.own_trees()
      .map(tree => Tree { ..tree, trunk: Point { x: tree.trunk.y, y: yard.width - tree.trunk.x } }),
  }
}

test "the sun at a spot doesn't depend on which wall the owner stands against" (
  yard: Courtyard,
  point: Point,
  month: Month,
) {
  spot = yard.point_inside(point.x, point.y, 10)
  same_spot = Point { x: spot.y, y: yard.width - spot.x }
  expect sun_minutes(turned(yard), same_spot, day_for_month(turned(yard), month))
    == sun_minutes(yard, spot, day_for_month(yard, month))
}

// One ray of this day goes straight into the near right corner, between the tops of its two walls.
// That once gave 78 minutes from one side and 72 from the other.
test "a ray that goes straight into a corner has to clear the higher wall" {
  yard = Courtyard { ..example(), bearing: 4 }
  expect sun_minutes(yard, Point { x: 850, y: 600 }, day_for_month(yard, 3)) == 72
  expect sun_minutes(turned(yard), Point { x: 600, y: 50 }, day_for_month(turned(yard), 3)) == 72
}
