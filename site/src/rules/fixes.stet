// The corrections for a shadow that disagrees: another height for its wall, or another bearing.
import ./courtyard { Bearing, Courtyard, Height, Wall, degrees_between, highest_wall, lowest_wall }
import ./light { approach }
import ./shadow_check { Reading, contradicts, judge }
import ./shadows { expected_reach }

pub type Fix = height(Wall, Height) | bearing(Bearing)

pub fn Fix.applied_to(self, yard: Courtyard) -> Courtyard {
  // A correction changes the one answer that it names.
  claim identical(result, Courtyard { ..yard, heights: result.heights, bearing: result.bearing })
  claim result.bearing == if self is :bearing(bearing) { bearing } else { yard.bearing }
  claim every other: Wall {
    result.height(other)
      == if self is :height(wall, height) and wall == other { height } else { yard.height(other) }
  }

  match self {
    :height(wall, height) => yard.with_height(wall, height)
    :bearing(bearing) => Courtyard { ..copy yard, bearing }
  }
}

// Each of these changes would explain `reading` by itself.
pub fn fixes(yard: Courtyard, reading: Reading, readings: [Reading]) -> List<Fix> {
  claim if reading.reach < 50 { result.is_empty() }
  claim every fix in result {
    fixed = fix.applied_to(yard)
    judge(fixed, reading) == :agrees and every other in readings {
      if contradicts(other, fixed) { contradicts(other, yard) }
    }
  }

  // If any height of that wall would do, she's offered one, and the same goes for a bearing.
  claim every height: Height {
    if explains(yard.with_height(reading.wall, height), yard, reading, readings) {
      any fix in result { fix is :height(wall, _) and wall == reading.wall }
    }
  }

  claim every bearing: Bearing {
    if explains(Courtyard { ..yard, bearing }, yard, reading, readings) {
      any fix in result { fix is :bearing(_) }
    }
  }

  var found = List<Fix>()
  if height_for(yard, reading, readings) is some(height) {
    found.push(:height(reading.wall, height))
  }

  if bearing_for(yard, reading, readings) is some(bearing) { found.push(:bearing(bearing)) }
  found
}

fn explains(fixed: Courtyard, yard: Courtyard, reading: Reading, readings: [Reading]) -> Bool {
  claim result
    == (judge(fixed, reading) == :agrees and every other in readings {
      if contradicts(other, fixed) { contradicts(other, yard) }
    })

  judge(fixed, reading) == :agrees
    and readings.all(other => contradicts(other, yard) or not contradicts(other, fixed))
}

// The best fit may be out of range, or ruled out by another shadow, so this tries every height. It
// prefers a multiple of 5 cm, and then the one that's closest to the best fit.
fn height_for(yard: Courtyard, reading: Reading, readings: [Reading]) -> Height? {
  claim if result is some(height) {
    explains(yard.with_height(reading.wall, height), yard, reading, readings)
  } else {
    every height: Height {
      not explains(yard.with_height(reading.wall, height), yard, reading, readings)
    }
  }

  ray = reading.ray(yard)
  closing = approach(ray, reading.wall)
  if closing <= 0 { return none }

  var candidates = List<Height>()
  for height in lowest_wall..=highest_wall {
    invariant if candidates.is_empty() {
      every tried in lowest_wall..height {
        not explains(yard.with_height(reading.wall, tried), yard, reading, readings)
      }
    }

    if explains(yard.with_height(reading.wall, height), yard, reading, readings) {
      candidates.push(height)
    }
  }

  best_fit = Int(reading.reach) * ray.up / closing
  candidates.min_by(height => (height % 5 != 0, (height - best_fit).abs()))
}

// One shadow usually fits two bearings, so this prefers the one that fits the most readings, and
// then the one that's closer to her answer.
fn bearing_for(yard: Courtyard, reading: Reading, readings: [Reading]) -> Bearing? {
  claim if result is some(bearing) {
    explains(Courtyard { ..yard, bearing }, yard, reading, readings)
  } else {
    every bearing: Bearing {
      not explains(Courtyard { ..yard, bearing }, yard, reading, readings)
    }
  }

  var candidates = List<Courtyard>()
  for bearing in 0..360 {
    invariant if candidates.is_empty() {
      every tried in 0..bearing {
        not explains(Courtyard { ..yard, bearing: tried }, yard, reading, readings)
      }
    }

    turned = Courtyard { ..yard, bearing }
    if explains(turned, yard, reading, readings) { candidates.push(turned) }
  }

  best = try candidates.min_by(turned => {
    miss =
      ((expected_reach(turned, reading.wall, reading.ray(turned)) else 0) - reading.reach).abs()
    (
      readings.count(other => contradicts(other, turned)),
      miss + degrees_between(yard.bearing, turned.bearing),
    )
  })

  best.bearing
}
