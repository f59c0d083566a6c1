// The places where something could be planted, and the sun that each one gets.
import ./courtyard { Courtyard, Side }
import ./floor { Point }
import ./light { Minutes, Summer, SunRange, day_of, summer_minutes, sun_minutes }

pub data Spot { point: Point, winter: Minutes, summer: SunRange }

// Roots need this much room beside a wall's footing.
const first_offset = 30

// Positions along one side. They're round numbers from the nearer end, so that she can find a spot
// with a tape measure, and a longer side has wider steps to keep the search quick.
fn offsets(side: Side) -> List<Int> {
  step = 10 * max(1, side.ceil_div(400))
  var found = List<Int>()
  for offset in first_offset..=side / 2 by step {
    found.push(offset)
    if 2 * offset < side { found.push(side - offset) }
  }

  found.sorted()
}

pub fn spot_at(yard: Courtyard, point: Point) -> Spot {
  Spot {
    point,
    winter: sun_minutes(yard, point, day_of(yard, :winter)),
    summer: summer_minutes(yard, point, Summer(yard)),
  }
}

// A survey keeps its courtyard, so its figures can't be used with another one by mistake.
pub type Survey { pub readonly yard: Courtyard, pub readonly spots: List<Spot> }
  claim every spot in @spots { spot == spot_at(@yard, spot.point) }

pub fn Survey.new(yard: Courtyard) -> Survey {
  claim identical(result.yard, yard)

  (winter, summer) = (day_of(yard, :winter), Summer(yard))
  var spots = List<Spot>()
  for y in offsets(yard.depth) {
    for x in offsets(yard.width) {
      point = yard.point_inside(x, y, 0)
      spots.push(Spot {
        point,
        winter: sun_minutes(yard, point, winter),
        summer: summer_minutes(yard, point, summer),
      })
    }
  }

  Survey { yard, spots }
}

expect offsets(205)[..3] == [30, 40, 50] and offsets(205)[13..] == [155, 165, 175]
expect offsets(900).size == 29 and offsets(2000).size == 40

// The adviser is only proved to try the spots that it's given, so they have to cover the floor.
test "the spots start 30 cm from each wall, and are less than a meter apart" (yard: Courtyard) {
  points = Survey(yard).spots.map(spot => spot.point)
  columns = points.filter(point => point.y == 30).map(point => Int(point.x))
  rows = points.filter(point => point.x == 30).map(point => Int(point.y))
  expect Set.of(points).size == columns.size * rows.size
  for (line, side) in [(columns, yard.width), (rows, yard.depth)] {
    expect line.first() == 30 and line.last() == side - 30
    for i in 1..line.size { expect 0 < line[i] - line[i - 1] < 100 }
  }
}
