// No claim covers what a view draws, so this reads the plan back from the page, for any answers,
// and checks its promises. It does its own sums, so don't merge them with the code that they check.
import test_tabs { BrowserTab, css }
import ./answers { Answers }
import ./helpers { open_with }
import ./rules/almanac
import ./rules/courtyard { Courtyard, Door, Heights, Location }
import ./rules/floor { Point }
import ./rules/plan { Planting }
import ./rules/plants { Hours, light_needs }
import ./rules/trees { Tree }
import ./rules/wishes { Wishes }
import ./steps/doors { doorway_of }

with test_tabs

// The figure that a text starts with, as a count of its `parts`.
fn figure(text: Str, parts: F64) -> Int {
  number = text.cut(' ').0.to_float() else panic("no figure in {text}")
  (number * parts).round().to_int_clamped(0, 100_000)
}

// Where she'd dig, if she followed a card with a tape measure.
fn spot_from(place: Str, yard: Courtyard) -> Point {
  [end, side] =
    place.split_text(", ").list()[1].split_text(" and ").list() else panic("no position in {place}")
  (from_end, from_side) = (figure(end, 100.0), figure(side, 100.0))
  Point {
    x: if side.ends_with("the left wall") { from_side } else { yard.width - from_side },
    y: if end.ends_with("the far wall") { from_end } else { yard.depth - from_end },
  }
}

// A gauge gives the least and the most sun of its season's days, with the planned trees grown, and
// both have to suit the plant. Nor may it scorch before they've grown.
fn check_a_gauge(
  text: Str,
  needs: Hours,
  yard: Courtyard,
  planting: Planting,
  planned: [Tree],
  months: [Int],
) {
  figures = text.split_text(" to ").list().map(part => figure(part, 60.0))
  (least, most) = (figures[0], figures[figures.size - 1])
  expect figures.size == if least == most { 1 } else { 2 }
  (spot, height) = (planting.spot, almanac.leaf_height(planting.plant))
  days = months.map(month => almanac.minutes_of_sun(yard, spot, month, height, planned))
  expect days.any(day => day.allows(least)) and days.all(day => least <= day.most)
  expect days.any(day => day.allows(most)) and days.all(day => day.least <= most)
  expect needs.allows(least) and needs.allows(most)
  if needs.most < 24 {
    expect months.all(
      month => needs.allows(almanac.minutes_of_sun(yard, spot, month, height).least)
    )
  }
}

fn check_her_trees_room(yard: Courtyard, planting: Planting, radius: Int) {
  for tree in yard.trees {
    across = Int(tree.trunk.x).clamp(30, yard.width - 30) - planting.spot.x
    along = Int(tree.trunk.y).clamp(30, yard.depth - 30) - planting.spot.y
    may_be_under = planting.plant.form is :shrub | :pot and tree.height >= tree.spread + 150
    expect F64(across * across + along * along).sqrt() - F64(radius)
      >= if may_be_under { 30.0 } else { F64(tree.spread) / 2.0 }
  }
}

// This goes up the marks of her jug and then her can, until it finds one that's enough.
fn tenths_to_pour(need: Int, waterings: Int) -> Int {
  var mark = 0
  while mark * waterings < 10 * need {
    mark += if mark < 50 { 5 } else { 10 }
  }

  mark
}

fn check_the_amounts(tab: BrowserTab, plants: [Plant], wishes: Wishes) {
  (waterings, how_often) = match wishes.watering {
    :daily => (7, "every day")
    :twice_weekly => (2, "twice a week")
    :weekly => (1, "once a week")
  }

  tenths = plants.map(plant => tenths_to_pour(plant.liters, waterings))
  expect tab.texts(css(".pour")) == tenths.map(it => "Give it {F64(it) / 10.0} L {how_often}")
  expect tab.texts(css(".each-watering b")).join("")
    == if plants.is_empty() {
      ""
    } else {
      "Each watering takes {F64(tenths.sum()) / 10.0} L in all."
    }

  week = tenths.sum() * waterings
  expect week <= 10 * wishes.liters
  expect tab.has_text(css(".panel"), "you'll pour {F64(week) / 10.0} L in that week")
    == (week > 10 * plants.sum(plant => Int(plant.liters)))
}

// Returns the number of plants on the page.
fn check_the_page(yard: Courtyard, wishes: Wishes) -> Int {
  tab = open_with(Answers { yard, wishes })
  tab.click("Plants")
  doorways = yard.doors.map(door => doorway_of(door, yard))
  expect tab.count(css(".doorway")) == doorways.size
  for (left, top, right, bottom) in doorways {
    expect tab.count(
      css(".doorway[x='{left}'][y='{top}'][width='{right - left}'][height='{bottom - top}']")
    ) > 0
  }

  (names, places) = (tab.texts(css(".plant h3")), tab.texts(css(".place")))
  (hours, facts) = (tab.texts(css(".gauge b")), tab.texts(css(".plant footer small")))
  (winter_month, summer_months) = if yard.location.latitude < 0 {
    (6, [12, 1, 2])
  } else {
    (12, [6, 7, 8])
  }

  plantings = List.filled_by(names.size, index => Planting {
    plant: Plant.all.first_where(it => it.label == names[index]) else panic("it isn't on the list"),
    spot: spot_from(places[index], yard),
  })

  var liters = 0
  for index, planting in plantings {
    (plant, spot) = (planting.plant, planting.spot)
    expect tab.attribute(css(".grown:nth-of-type({index + 1})"), "transform")
      == "translate({spot.x} {spot.y})"

    wants = light_needs(plant)
    planned = plantings
      .filter(it => it.plant != plant)
      .filter_map(it => almanac.grown_tree(it.plant, it.spot))
    check_a_gauge(hours[2 * index], wants.winter, yard, planting, planned, [winter_month])
    check_a_gauge(hours[2 * index + 1], wants.summer, yard, planting, planned, summer_months)

    [.., spread, water] =
      facts[index].split_text(" · ").list() else panic("no facts for {plant.label}")
    radius = figure(spread, 50.0)
    check_her_trees_room(yard, planting, radius)
    for (left, top, right, bottom) in doorways {
      (across, along) =
        (max(0, max(left - spot.x, spot.x - right)), max(0, max(top - spot.y, spot.y - bottom)))
      expect across * across + along * along >= radius * radius
    }

    liters += figure(water, 1.0)
  }

  check_the_amounts(tab, plantings.map(planting => planting.plant), wishes)
  expect liters <= wishes.liters
  if liters > 0 {
    expect tab.texts(css(".water-use p")) == ["{liters} L of your {wishes.liters} L a week"]
  }

  names.size
}

test "the plan on the page keeps its promises, whatever the answers" (
  yard: Courtyard,
  wishes: Wishes,
) {
  set_time_limit(5m)
  _ = check_the_page(yard, wishes)
}

test "a long, narrow courtyard in the south gets a full plan that keeps them" {
  narrow = Courtyard {
    location: Location { latitude: -3392, longitude: 1842 },
    bearing: 340,
    width: 400,
    depth: 1400,
    heights: Heights { far: 250, right: 300, near: 500, left: 200 },
    doors: [
      Door { wall: :left, offset: 1100, width: 120 },
      Door { wall: :right, offset: 900, width: 200 },
      Door { wall: :near, offset: 700, width: 90 },
    ],
    seats: [Point { x: 100, y: 300 }, Point { x: 900, y: 1200 }],
    has_fountain: true,
  }

  expect check_the_page(narrow, Wishes {}) == 5
}

test "the largest courtyard, with three trees and every plant asked for, keeps them too" {
  set_time_limit(2m)
  trees: List<Tree> = [
    Tree { trunk: Point { x: 500, y: 500 }, height: 1500, spread: 800, is_evergreen: true },
    Tree { trunk: Point { x: 1990, y: 800 }, height: 600, spread: 405, is_evergreen: false },
    Tree { trunk: Point { x: 900, y: 1500 }, height: 800, spread: 800, is_evergreen: true },
  ]
  largest = Courtyard { ..courtyard.example(), width: 2000, depth: 2000, trees }
  favorites = if each(false, true) { Plant.all.reversed() } else { Plant.all.list() }
  expect check_the_page(largest, Wishes { liters: 1000, watering: :daily, favorites }) > 20
}
