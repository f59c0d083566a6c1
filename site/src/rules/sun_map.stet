// The sun over the whole floor, and over the whole day, in the forms that the page draws.
import ./courtyard { Courtyard }
import ./floor { Point, Rectangle }
import ./light { Day, Minutes, crowns_in, is_lit, sun_minutes }
import ./sky { Ray, minutes_per_step }

// A corner is judged where a pot would stand in it.
const corner_inset = 50

pub table Landmark | label: Str {
  far_left         | "Far left corner"
  far_right        | "Far right corner"
  near_left        | "Near left corner"
  near_right       | "Near right corner"
  middle           | "Middle"
}

pub fn Landmark.point(self, yard: Courtyard) -> Point {
  match self {
    :far_left => yard.point_inside(0, 0, corner_inset)
    :far_right => yard.point_inside(yard.width, 0, corner_inset)
    :near_left => yard.point_inside(0, yard.depth, corner_inset)
    :near_right => yard.point_inside(yard.width, yard.depth, corner_inset)
    :middle => yard.middle()
  }
}

const tiles_wanted = 1000

// `minutes` is the sun at the tile's center.
pub data Tile { area: Rectangle, minutes: Minutes }

// Covers the floor with tiles that are nearly square.
pub fn tiles(yard: Courtyard, day: Day) -> List<Tile> {
  edge = F64(Int(yard.width) * yard.depth / tiles_wanted).sqrt().to_int_clamped(10, 100)
  (columns, rows) = (yard.width / edge, yard.depth / edge)
  var found = List<Tile>()
  for row in 0..rows {
    for column in 0..columns {
      area = Rectangle {
        left: yard.width * column / columns,
        right: yard.width * (column + 1) / columns,
        top: yard.depth * row / rows,
        bottom: yard.depth * (row + 1) / rows,
      }

      center = Point { x: (area.left + area.right) / 2, y: (area.top + area.bottom) / 2 }
      found.push(Tile { area, minutes: sun_minutes(yard, center, day) })
    }
  }

  found
}

// A stretch of the day, in minutes by the sundial.
pub data Spell { from: Int, to: Int }

pub fn daytime(day: Day) -> List<Spell> { spells(day, ray => ray.up > 0) }

pub fn sunny_spells(yard: Courtyard, spot: Point, day: Day) -> List<Spell> {
  crowns = crowns_in(yard, day.month)
  spells(day, ray => is_lit(yard, crowns, spot, ray))
}

fn spells(day: Day, holds: fn(Ray) -> Bool) -> List<Spell> {
  var found = List<Spell>()
  for step, ray in day.rays {
    if not holds(ray) { continue }
    (from, to) = (step * minutes_per_step, (step + 1) * minutes_per_step)
    if found.last()?.to == from {
      found[found.size - 1].to = to
    } else {
      found.push(Spell { from, to })
    }
  }

  found
}

test "the tiles cover the floor exactly" (yard: Courtyard) {
  areas = tiles(yard, light.day_for_season(yard, :summer)).map(tile => tile.area)
  expect areas.sum(it => Int(it.right - it.left) * (it.bottom - it.top))
    == Int(yard.width) * yard.depth
}

test "a spot's sunny spells add up to its hours of sun" (yard: Courtyard, landmark: Landmark) {
  (spot, day) = (landmark.point(yard), light.day_for_season(yard, :summer))
  expect sunny_spells(yard, spot, day).sum(it => it.to - it.from) == sun_minutes(yard, spot, day)
}
