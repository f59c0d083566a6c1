import ./almanac
import ./courtyard { Latitude, Location }
import ./samples { utc }

// The expected angles come from NOAA's solar calculator, which uses another method.
test "the sun is where NOAA says that it is" {
  (latitude, longitude, moment, altitude, azimuth) = each(
    (3163, -799, "2027-01-09T10:00:00", 24.16, 139.53),
    (3163, -799, "2026-06-21T17:30:00", 25.05, 283.17),
    (-3392, 1842, "2026-11-03T10:30:00", 71.21, 359.87),
    (2691, 7579, "2060-02-11T03:00:00", 16.59, 115.90),
    (3405, -11_824, "2026-09-01T00:30:00", 21.84, 265.28),
  )
  sun = sun_at(Location { latitude, longitude }, utc(moment))
  expect sun.altitude.is_near(altitude, 0.05) and sun.azimuth.is_near(azimuth, 0.05)
}

type Year = Int where 2000 <= it <= 2100
type DayOfYear = Int where 0 <= it < 365
type MinuteOfDay = Int where 0 <= it < 1440

test "the sun is where the almanac says, anywhere and at any time in this century" (
  location: Location,
  year: Year,
  day: DayOfYear,
  minute: MinuteOfDay,
) {
  moment = Date { year, month: 1, day: 1 }.start_of_day() + 24h * day + 1m * minute
  sun = sun_at(location, moment)
  expect almanac.sighting_at(location, moment).degrees_from(sun.altitude, sun.azimuth)
    < almanac.slack
}

test "the noon sun of a solstice is 23.44 degrees above or below the equinox's" {
  expect sun_in(12, 3163, 720).altitude.is_near(90.0 - 31.63 - 23.44, 0.02)
  expect sun_in(6, 3163, 720).altitude.is_near(90.0 - 31.63 + 23.44, 0.02)
}

test "winter has the shorter day on either side of the equator" (latitude: Latitude) {
  (winter, summer) = (Season.winter.month(latitude), Season.summer.month(latitude))
  expect day_of_rays(winter, latitude, 0).count(ray => ray.up > 0) <= steps_per_day / 2
  expect day_of_rays(summer, latitude, 0).count(ray => ray.up > 0) >= steps_per_day / 2
}

test "spring and autumn have half a day of sun on either side of the equator" (latitude: Latitude) {
  daylight = day_of_rays(Season.equinox.month(latitude), latitude, 0).count(ray => ray.up > 0)
  expect (daylight * minutes_per_step - 720).abs() <= 12
}

test "a sun in the east is to the right of someone who faces north, and ahead if she faces east" {
  sun = Sun { altitude: 30.0, azimuth: 90.0 }
  expect sun.ray(0) == Ray { across: 86_603, along: 0, up: 50_000 }
  expect sun.ray(90) == Ray { across: 0, along: -86_603, up: 50_000 }
}

test "a month starts by the courtyard's own midnight, and not by UTC's" {
  late_on_31_august = utc("2026-08-31T22:00:00")
  expect month_at(Location { latitude: -3387, longitude: 15_121 }, late_on_31_august) == 9
  expect month_at(Location { latitude: 3163, longitude: -799 }, late_on_31_august) == 8
}
