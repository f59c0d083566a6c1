// Where the sun is. This is the only rule that uses floats, and it knows nothing about walls.
import time { Date, Month }
import ./courtyard { Bearing, Latitude, Location }

// In degrees. The altitude is above the horizon, and the azimuth is clockwise from north.
pub data Sun { altitude: F64, azimuth: F64 }

pub const ray_length = 100_000
pub type RayPart = Int where -ray_length <= it <= ray_length

// An arrow that points at the sun, along the courtyard's own axes: toward the right wall, toward
// the near wall, and up.
pub data Ray { across: RayPart, along: RayPart, up: RayPart }

pub fn Ray.squared_length(self) -> Int {
  Int(@across) * @across + Int(@along) * @along + Int(@up) * @up
}

pub table Season | label: Str          | northern_month: Month | southern_month: Month {
  winter         | "Winter"            | 12                    | 6
  equinox        | "Spring and autumn" | 3                     | 9
  summer         | "Summer"            | 6                     | 12
}

// A month is judged by its 21st day, so winter and summer are judged by their solstices.
pub fn Season.month(self, latitude: Latitude) -> Month {
  spec midwinter = if latitude >= 0 { 12 } else { 6 }
  claim match self {
    :winter => result == midwinter
    :equinox => result == (midwinter + 3) % 12
    :summer => result % 12 == (midwinter + 6) % 12
  }

  if latitude >= 0 { @northern_month } else { @southern_month }
}

// A plant has to last the whole summer, so it's judged on the 21st of each of these months.
pub fn summer_months(latitude: Latitude) -> (Month, Month, Month) {
  if latitude >= 0 { (6, 7, 8) } else { (12, 1, 2) }
}

// The three months in which a tree that isn't evergreen is bare.
pub fn is_winter(month: Month, latitude: Latitude) -> Bool {
  if latitude >= 0 { month is 12 | 1 | 2 } else { month is 6..=8 }
}

// The month in the courtyard, whose day is four minutes ahead of UTC for each degree to the east.
pub fn month_at(location: Location, moment: Moment) -> Month {
  time.date(moment + 4m * location.longitude / 100).month
}

// The point on Earth where the sun is straight overhead, in degrees.
data Overhead { latitude: F64, longitude: F64 }

const noon_on_1_january_2000_ms = 946_728_000_000
const ms_per_day = 86_400_000.0

// These are the US Naval Observatory's approximate solar coordinates, which are good to about a
// minute of arc within two centuries of 2000.
fn overhead_at(moment: Moment) -> Overhead {
  days = (F64(moment.ms()) - F64(noon_on_1_january_2000_ms)) / ms_per_day
  anomaly = radians(357.529 + 0.98560028 * days)
  ecliptic =
    radians(280.459 + 0.98564736 * days + 1.915 * anomaly.sin() + 0.020 * (2.0 * anomaly).sin())
  tilt = radians(23.439 - 0.00000036 * days)
  right_ascension = (tilt.cos() * ecliptic.sin()).atan2(ecliptic.cos()).to_degrees()
  sidereal_time = 280.46061837 + 360.98564736629 * days
  Overhead {
    latitude: (tilt.sin() * ecliptic.sin()).asin().to_degrees(),
    longitude: right_ascension - sidereal_time,
  }
}

fn radians(degrees: F64) -> F64 { degrees.floor_mod(360.0).to_radians() }

// The hour angle is how far the Earth has turned since the sun was at its highest.
fn sun_from(latitude: Latitude, declination: F64, hour_angle: F64) -> Sun {
  (here, there, turned) =
    (radians(F64(latitude) / 100.0), radians(declination), radians(hour_angle))
  east = -there.cos() * turned.sin()
  north = here.cos() * there.sin() - here.sin() * there.cos() * turned.cos()
  up = here.sin() * there.sin() + here.cos() * there.cos() * turned.cos()
  Sun {
    altitude: up.atan2(east.hypot(north)).to_degrees(),
    azimuth: east.atan2(north).to_degrees().floor_mod(360.0),
  }
}

pub fn sun_at(location: Location, moment: Moment) -> Sun {
  overhead = overhead_at(moment)
  sun_from(
    location.latitude,
    overhead.latitude,
    F64(location.longitude) / 100.0 - overhead.longitude,
  )
}

// The sun on the 21st of a month, at a time by the sundial, on which minute 720 is noon.
pub fn sun_in(month: Month, latitude: Latitude, minute: Int) -> Sun {
  overhead = overhead_at(Date { year: 2026, month, day: 21 }.start_of_day() + 12h)
  sun_from(latitude, overhead.latitude, F64(minute) / 4.0 - 180.0)
}

pub fn Sun.is_up(self) -> Bool { @altitude > 0.0 }

pub fn Sun.ray(self, bearing: Bearing) -> Ray {
  (height, turn) = (radians(@altitude), radians(@azimuth - F64(bearing)))
  Ray {
    across: ray_part(height.cos() * turn.sin()),
    along: ray_part(-height.cos() * turn.cos()),
    up: ray_part(height.sin()),
  }
}

fn ray_part(fraction: F64) -> RayPart {
  (fraction * F64(ray_length)).round().to_int_clamped(-ray_length, ray_length)
}

// A day is cut into tenths of an hour, and each is judged by the sun at its middle.
pub const minutes_per_step = 6
pub const steps_per_day = 240

// The ray for each step of a day, from midnight to midnight.
pub fn day_of_rays(month: Month, latitude: Latitude, bearing: Bearing) -> List<Ray> {
  claim result.size == steps_per_day
  claim every step, ray in result { ray == sun_in(month, latitude, 6 * step + 3).ray(bearing) }

  List.filled_by(steps_per_day, step => {
    sun_in(month, latitude, step * minutes_per_step + minutes_per_step / 2).ray(bearing)
  })
}
