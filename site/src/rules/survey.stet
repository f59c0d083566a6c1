// The places where something could be planted, and the sun that each one gets.
import ./courtyard { Courtyard, Side }
import ./floor { Elevation, Point }
import ./light { Exposure, FourDays, exposure, exposures_at }
import ./plants { Plant }

// Many plants have their light counted at the same height, so a spot is surveyed once for each.
const light_heights: List<Elevation> = Set.of(Plant.all.map(plant => plant.light_height())).keys()

// `exposures` has the sun for each plant of the sample list.
pub type Spot { pub readonly point: Point, exposures: List<Exposure> }
  where exposures.size == Plant.all.size

pub fn Spot.sun_for(self, plant: Plant) -> Exposure { @exposures[Int(plant)] }

// Roots need this much room beside a wall's footing.
const first_offset = 30

// Positions along one side. They're round numbers from the nearer end, so that she can find a spot
// with a tape measure, and a longer side has wider steps to keep the search quick.
fn offsets(side: Side) -> List<Int> {
  step = 10 * max(1, side.ceil_div(400))
  var found = List<Int>()
  for offset in first_offset..=side / 2 by step {
    found.push(offset)
    if 2 * offset < side { found.push(side - offset) }
  }

  found.sorted()
}

fn spot_at(yard: Courtyard, point: Point, days: FourDays) -> Spot {
  claim result.point == point
  claim every plant: Plant {
    result.sun_for(plant) == exposure(yard, point, days, plant.light_height())
  }

  levels = exposures_at(light_heights, yard, point, days)
  exposures = Plant.all.map(plant => {
    levels[light_heights.find(plant.light_height()) else panic("every plant's height is listed")]
  })

  Spot { point, exposures }
}

// Whether these spots have the sun that this courtyard gives them.
pub spec fn are_surveyed(spots: [Spot], yard: Courtyard) -> Bool {
  every spot in spots { spot.is_surveyed(yard) }
}

pub spec fn Spot.is_surveyed(self, yard: Courtyard) -> Bool {
  every plant: Plant {
    @sun_for(plant) == exposure(yard, @point, FourDays(yard), plant.light_height())
  }
}

// A survey keeps its courtyard, so its figures can't be used with another one by mistake.
pub type Survey { pub readonly yard: Courtyard, pub readonly spots: List<Spot> }
  claim are_surveyed(@spots, @yard)

pub fn Survey.new(yard: Courtyard) -> Survey {
  claim identical(result.yard, yard)

  days = FourDays(yard)
  var spots = List<Spot>()
  for y in offsets(yard.depth) {
    for x in offsets(yard.width) { spots.push(spot_at(yard, yard.point_inside(x, y, 0), days)) }
  }

  Survey { yard, spots }
}

expect offsets(205)[..3] == [30, 40, 50] and offsets(205)[13..] == [155, 165, 175]
expect offsets(900).size == 29 and offsets(2000).size == 40

// The adviser is only proved to try the spots that it's given, so they have to cover the floor.
test "the spots start 30 cm from each wall, and are less than a meter apart" (yard: Courtyard) {
  points = Survey(yard).spots.map(spot => spot.point)
  columns = points.filter(point => point.y == 30).map(point => Int(point.x))
  rows = points.filter(point => point.x == 30).map(point => Int(point.y))
  expect Set.of(points).size == columns.size * rows.size
  for (line, side) in [(columns, yard.width), (rows, yard.depth)] {
    expect line.first() == 30 and line.last() == side - 30
    for i in 1..line.size { expect 0 < line[i] - line[i - 1] < 100 }
  }
}
