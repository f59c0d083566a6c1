// A second way to work out the sun, for tests to compare with. It uses NOAA's method and angles on
// a compass, where the page uses the Naval Observatory's method and whole-number rays. It calls
// none of the page's code, so don't merge the two.
import ./courtyard { Courtyard, Location, Wall }
import ./floor { Point }
import ./plants { Plant }
import ./samples { utc }
import ./trees { Tree }

// Every angle here is in degrees.
fn sin(angle: F64) -> F64 { angle.to_radians().sin() }
fn cos(angle: F64) -> F64 { angle.to_radians().cos() }
fn tan(angle: F64) -> F64 { angle.to_radians().tan() }
fn asin(ratio: F64) -> F64 { ratio.clamp(-1.0, 1.0).asin().to_degrees() }
fn atan2(opposite: F64, adjacent: F64) -> F64 { opposite.atan2(adjacent).to_degrees() }

// `minutes_fast` is how far a sundial is ahead of the clock.
data Entry { declination: F64, minutes_fast: F64 }

fn entry_for(moment: Moment) -> Entry {
  centuries = (F64(moment.ms()) / 86_400_000.0 + 2_440_587.5 - 2_451_545.0) / 36_525.0
  longitude = 280.46646 + centuries * (36_000.76983 + centuries * 0.0003032)
  anomaly = 357.52911 + centuries * (35_999.05029 - centuries * 0.0001537)
  eccentricity = 0.016708634 - centuries * (0.000042037 + centuries * 0.0000001267)
  center = sin(anomaly) * (1.914602 - centuries * (0.004817 + centuries * 0.000014))
    + sin(2.0 * anomaly) * (0.019993 - centuries * 0.000101)
    + sin(3.0 * anomaly) * 0.000289
  node = 125.04 - 1934.136 * centuries
  apparent = longitude + center - 0.00569 - 0.00478 * sin(node)
  tilt = 23.0 + (26.0 + (21.448 - 46.815 * centuries) / 60.0) / 60.0 + 0.00256 * cos(node)
  y = tan(tilt / 2.0) * tan(tilt / 2.0)
  ahead = y * sin(2.0 * longitude)
    - 2.0 * eccentricity * sin(anomaly)
    + 4.0 * eccentricity * y * sin(anomaly) * cos(2.0 * longitude)
    - 0.5 * y * y * sin(4.0 * longitude)
    - 1.25 * eccentricity * eccentricity * sin(2.0 * anomaly)
  Entry { declination: asin(sin(tilt) * sin(apparent)), minutes_fast: 4.0 * ahead.to_degrees() }
}

pub data Sighting { altitude: F64, azimuth: F64 }

fn sighting(location: Location, declination: F64, sundial_minute: F64) -> Sighting {
  (latitude, hour_angle) = (F64(location.latitude) / 100.0, (sundial_minute - 720.0) / 4.0)
  Sighting {
    altitude: asin(
      sin(latitude) * sin(declination) + cos(latitude) * cos(declination) * cos(hour_angle)
    ),
    azimuth: 180.0
      + atan2(sin(hour_angle), cos(hour_angle) * sin(latitude) - tan(declination) * cos(latitude)),
  }
}

pub fn sighting_at(location: Location, moment: Moment) -> Sighting {
  entry = entry_for(moment)
  clock_minute = F64(moment.ms().floor_mod(86_400_000)) / 60_000.0
  sundial_minute = clock_minute + entry.minutes_fast + 4.0 * F64(location.longitude) / 100.0
  sighting(location, entry.declination, sundial_minute)
}

// The angle across the sky to another position.
pub fn Sighting.degrees_from(self, altitude: F64, azimuth: F64) -> F64 {
  90.0 - asin(
    sin(@altitude) * sin(altitude) + cos(@altitude) * cos(altitude) * cos(@azimuth - azimuth)
  )
}

// How high the top of the walls looks in one direction of the compass, from a spot that's this far
// from the left wall and the far wall, and an eye that's this far up.
fn skyline(yard: Courtyard, left: F64, far: F64, azimuth: F64, eye: F64 = 0.0) -> F64 {
  (near, right) = (F64(yard.depth) - far, F64(yard.width) - left)
  turn = (azimuth - F64(yard.bearing)).floor_mod(360.0)
  (height, distance) = if turn < atan2(right, far) or turn > 360.0 - atan2(left, far) {
    (yard.heights.far, far / cos(turn))
  } else if turn < 180.0 - atan2(right, near) {
    (yard.heights.right, right / cos(turn - 90.0))
  } else if turn < 180.0 + atan2(left, near) {
    (yard.heights.near, near / cos(turn - 180.0))
  } else {
    (yard.heights.left, left / cos(turn - 270.0))
  }

  max(0.0, atan2(F64(height) - eye, distance))
}

// A crown is a disk in the sky, and this is whether the sun is behind it.
fn is_behind(tree: Tree, yard: Courtyard, spot: Point, eye: F64, sun: Sighting) -> Bool {
  radius = F64(tree.spread) / 2.0
  right = F64(Int(tree.trunk.x).clamp(30, yard.width - 30) - spot.x)
  ahead = F64(spot.y - Int(tree.trunk.y).clamp(30, yard.depth - 30))
  (out, rise) = (right.hypot(ahead), F64(tree.height) - radius - eye)
  distance = out.hypot(rise)
  distance < radius
    or sun.degrees_from(atan2(rise, out), F64(yard.bearing) + atan2(right, ahead))
      < asin(radius / distance)
}

// The two methods may put the sun this far apart, which is a twentieth of its own width.
pub const slack = 0.025

// The two counts differ only where the sun is within the slack of a wall's or a crown's edge.
pub data Count { least: Int, most: Int }

pub fn Count.allows(self, minutes: Int) -> Bool { @least <= minutes <= @most }

// The minutes of sun on the 21st of a month, judged at the middle of each six.
pub fn minutes_of_sun(
  yard: Courtyard,
  spot: Point,
  month: Int,
  height: Int = 0,
  planned: [Tree] = [],
) -> Count {
  noon = utc("2026-{month.zero_pad(2)}-21T12:00:00")
  declination = entry_for(noon).declination
  bare_months = if yard.location.latitude < 0 { [6, 7, 8] } else { [12, 1, 2] }
  leafy = (yard.trees + planned).filter(tree => tree.is_evergreen or not bare_months.has(month))
  nudges = [-slack, 0.0, slack]
  var count = Count { least: 0, most: 0 }
  for minute in 3..1440 by 6 {
    views = nudges.flat_map(north => nudges.map(west => {
      sun = sighting(yard.location, declination + north, F64(minute) + 4.0 * west)
      sun.altitude > skyline(yard, F64(spot.x), F64(spot.y), sun.azimuth, F64(height))
        and not leafy.any(tree => is_behind(tree, yard, spot, F64(height), sun))
    }))

    if not views.has(false) { count.least += 6 }
    if views.has(true) { count.most += 6 }
  }

  count
}

// How far up a plant's light is counted, worked out by hand from its height and its spread.
pub table leaf_height(plant: Plant) -> Int {
  :bitter_orange or :loquat => 360
  :olive                    => 350
  :fig                      => 340
  :banana                   => 290
  :lemon or :pomegranate    => 280
  :jasmine or :star_jasmine or :bougainvillea or :grapevine => 180
  else                      => 0
}

// The tree that a plant will grow into, if it's one.
pub fn grown_tree(plant: Plant, trunk: Point) -> Tree? {
  match plant {
    :bitter_orange | :loquat => Tree { trunk, height: 500, spread: 280, is_evergreen: true }
    :olive => Tree { trunk, height: 500, spread: 300, is_evergreen: true }
    :fig => Tree { trunk, height: 500, spread: 320, is_evergreen: false }
    :lemon => Tree { trunk, height: 400, spread: 240, is_evergreen: true }
    :pomegranate => Tree { trunk, height: 400, spread: 240, is_evergreen: false }
    :banana => Tree { trunk, height: 400, spread: 220, is_evergreen: true }
    else => none
  }
}

// A sun that's lower than this makes a shadow's length too sensitive to compare.
pub const lowest_sun = 10.0

// How far straight out from its foot a wall's shadow reaches, in centimeters.
pub fn shadow_of(yard: Courtyard, wall: Wall, sun: Sighting) -> F64 {
  (height, facing, span) = match wall {
    :far => (yard.heights.far, 0.0, yard.depth)
    :right => (yard.heights.right, 90.0, yard.width)
    :near => (yard.heights.near, 180.0, yard.depth)
    :left => (yard.heights.left, 270.0, yard.width)
  }

  reach = F64(height) / tan(sun.altitude) * cos(sun.azimuth - F64(yard.bearing) - facing)
  reach.clamp(0.0, F64(span))
}

// Whether shade turns to sun at the end of a wall's shadow, on a line that runs straight out from
// the wall, `inset` centimeters from either of its corners.
pub fn shows_an_edge(yard: Courtyard, wall: Wall, sun: Sighting, inset: F64) -> Bool {
  (width, depth, reach) = (F64(yard.width), F64(yard.depth), shadow_of(yard, wall, sun))
  (length, span) = if wall is :far | :near { (width, depth) } else { (depth, width) }
  0.0 < reach < span and [inset, length - inset].any(along => {
    [0.999_999 * reach, 1.000_001 * reach].map(out => {
      (left, far) = match wall {
        :far => (along, out)
        :right => (width - out, along)
        :near => (along, depth - out)
        :left => (out, along)
      }

      sun.altitude > skyline(yard, left, far, sun.azimuth)
    }) == [false, true]
  })
}

// These are examples 25.a and 28.b of Meeus's Astronomical Algorithms.
test "the almanac gives Meeus's figures" {
  entry = entry_for(utc("1992-10-13T00:00:00"))
  expect entry.declination.is_near(-7.78507, 0.0001)
  expect entry.minutes_fast.is_near(13.712, 0.002)
}

// This is the example in NREL's Solar Position Algorithm, before the air bends the light.
test "the almanac gives NREL's figures" {
  golden = Location { latitude: 3974, longitude: -10_518 }
  expect sighting_at(golden, utc("2003-10-17T19:30:30")).degrees_from(39.872, 194.340) < 0.01
}
