// What all her shadows say together: which walls they've checked, and whether the bearing too.
import ./courtyard { Bearing, Courtyard, Wall, degrees_between }
import ./shadow_check { Reading, contradicts, judge }

// A bearing is checked to within this many degrees.
pub const bearing_margin = 10

pub type Support = contradicted | checked(Checked) | unchecked

// How many shadows agree, and what they've checked.
pub data Checked { shadows: Int, walls: List<Wall>, is_bearing_checked: Bool }

pub fn support_for(yard: Courtyard, readings: [Reading]) -> Support {
  // No number of shadows that agree can hide one that doesn't.
  claim (result == :contradicted)
    == any reading in readings { judge(yard, reading) is :disagrees(_) | :sun_was_down }
  claim if result is :checked(checked) {
    checked.shadows > 0
      and checked.shadows == readings.count(reading => judge(yard, reading) == :agrees)
  }

  // A wall is called checked just when a shadow of its own, at least half a meter long, agrees.
  claim if result is :checked(checked) {
    every wall: Wall {
      checked.walls.has(wall) == any reading in readings {
        reading.wall == wall and reading.reach >= 50 and judge(yard, reading) == :agrees
      }
    }
  }

  // The bearing is checked just when every turn of over 10 degrees goes against a shadow.
  claim if result is :checked(checked) {
    checked.is_bearing_checked == every bearing: Bearing {
      if 10 < (bearing - yard.bearing).abs() < 350 {
        any reading in readings { contradicts(reading, Courtyard { ..yard, bearing }) }
      }
    }
  }

  claim if result == :unchecked {
    every reading in readings { judge(yard, reading) is :too_short | :unrevealing }
  }

  if readings.any(reading => contradicts(reading, yard)) { return :contradicted }
  agreeing = readings.filter(reading => judge(yard, reading) == :agrees)
  if agreeing.is_empty() { return :unchecked }
  walls = Wall.all.filter(wall => agreeing.any(reading => reading.wall == wall))
  :checked(Checked {
    shadows: agreeing.size,
    walls,
    is_bearing_checked: is_bearing_checked(yard, readings),
  })
}

// The bearings that fit a shadow can lie far apart, so this tries them all. Even a shadow that
// confirms nothing can rule some out.
fn is_bearing_checked(yard: Courtyard, readings: [Reading]) -> Bool {
  claim result == every bearing: Bearing {
    degrees_between(yard.bearing, bearing) <= bearing_margin
      or is_ruled_out(bearing, yard, readings)
  }

  for bearing in 0..360 {
    is_near = degrees_between(yard.bearing, bearing) <= bearing_margin
    if not is_near and not is_ruled_out(bearing, yard, readings) { return false }
  }

  true
}

fn is_ruled_out(bearing: Bearing, yard: Courtyard, readings: [Reading]) -> Bool {
  claim result == any reading in readings { contradicts(reading, Courtyard { ..yard, bearing }) }

  turned = Courtyard { ..yard, bearing }
  readings.any(reading => contradicts(reading, turned))
}

// If her other answers are right, her shadows fit the real bearing. So one that's called checked is
// no more than 10 degrees from that.
pub proof fn a_checked_bearing_is_near_the_real_one(
  real: Courtyard,
  given: Bearing,
  readings: [Reading],
) {
  require every reading in readings { not contradicts(reading, real) }
  claim if support_for(Courtyard { ..real, bearing: given }, readings) is :checked(checked)
      and checked.is_bearing_checked {
    (given - real.bearing).floor_mod(360) is 0..=10 | 350..=359
  }
}
