// Values that several files of tests start from.
import random { Rng }
import time
import ./adviser { advise }
import ./courtyard { Courtyard, Height, Heights, Location, Wall, example }
import ./floor { Distance }
import ./plan { Planting }
import ./plants { Plant }
import ./shadow_check { Reading }
import ./survey { Survey }
import ./wishes { Wishes }

// A plant at a spot of the example courtyard.
pub fn at(plant: Plant, x: Int, y: Int) -> Planting {
  Planting { plant, spot: example().point_inside(x, y, 0) }
}

// Such as utc("2026-06-21T12:30:00").
pub fn utc(text: Str) -> Moment { time.parse("{text}Z") else panic("{text} isn't a time") }

pub fn on_9_january(clock: Str) -> Moment { utc("2027-01-09T{clock}:00") }

// A shadow that she measured on that day.
pub fn seen(clock: Str, wall: Wall, reach: Distance) -> Reading {
  Reading { at: on_9_january(clock), wall, reach }
}

// Generated values lean toward the ends of their ranges, so this draws a bare courtyard evenly.
// Each range includes both of its ends.
pub fn draw_courtyard(
  edit rng: Rng,
  heights: (Int, Int) = (50, 1500),
  sides: (Int, Int) = (200, 2000),
  location: Location? = none,
) -> Courtyard {
  [far, right, near, left] =
    List.filled_by(4, _ => Height(draw(edit rng, heights))) else panic("there are four")
  Courtyard {
    location: location else Location { latitude: draw(edit rng, (-6000, 6000)), longitude: 0 },
    bearing: rng.below(360),
    width: draw(edit rng, sides),
    depth: draw(edit rng, sides),
    heights: Heights { far, right, near, left },
  }
}

fn draw(edit rng: Rng, range: (Int, Int)) -> Int {
  (least, most) = range
  least + rng.below(most - least + 1)
}

// The plants that the adviser chooses, in its order.
pub fn plants_for(yard: Courtyard, wishes: Wishes) -> List<Plant> {
  advise(Survey(yard), wishes).plantings.map(planting => planting.plant)
}
