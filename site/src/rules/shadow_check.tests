import random
import ./almanac
import ./courtyard { Heights, Location, example }
import ./samples { draw_courtyard, utc }

fn moment(clock: Str) -> Moment { utc("2027-01-09T{clock}:00") }

fn seen(clock: Str, wall: Wall, reach: Distance) -> Reading {
  Reading { at: moment(clock), wall, reach }
}

// At 12:30 the sun is 36.24 degrees up, at a bearing of 177.42. So the 3.2 m near wall, which is at
// 195, casts 3.2 * cos(17.58) / tan(36.24) = 4.16 m.
test "a shadow agrees if it's within 10 cm and a twentieth of what's expected" {
  verdicts =
    [387, 388, 449, 450].map(reach => judge(example(), seen("12:30", :near, Distance(reach))))
  expect verdicts == [Verdict.disagrees(417), :agrees, :agrees, :disagrees(417)]
}

test "a sunlit wall, a floor that's all in shade and a night confirm nothing" {
  expect judge(example(), seen("12:30", :far, 0)) == :unrevealing
  expect judge(example().with_height(:near, 900), seen("12:30", :near, 800)) == :unrevealing
  expect judge(example(), seen("23:00", :near, 400)) == :sun_was_down
}

// These two shadows are what a courtyard at a bearing of 45 would have.
const first = seen("12:30", :near, 295)
const second = seen("12:30", :right, 453)

test "a short shadow could mean a lower wall or another bearing" {
  expect fixes(example(), first, [first]) == [Fix.height(:near, 225), :bearing(45)]
}

test "a second shadow that agrees rules out the bearing" {
  expect fixes(example(), first, [first, seen("12:30", :right, 185)]) == [Fix.height(:near, 225)]
}

test "turning the courtyard can explain two shadows at once" {
  turned = Fix.bearing(45).applied_to(example())
  expect judge(turned, first) == :agrees and judge(turned, second) == :agrees
}

test "a compass that was read backward is turned all the way round" {
  backward = Courtyard { ..example(), bearing: 195 }
  readings = [seen("12:30", :near, 416), seen("12:30", :right, 185)]
  expect fixes(backward, readings[0], readings) == [Fix.bearing(15)]
}

test "she's sent to the wall whose shadow is easiest to measure" {
  yard = example()
  expect easiest_wall(yard, sun_at(yard.location, moment("12:30")).ray(yard.bearing)) == :near
  expect easiest_wall(yard, sun_at(yard.location, moment("08:00")).ray(yard.bearing)) is none
  expect easiest_wall(yard, sun_at(yard.location, moment("23:00")).ray(yard.bearing)) is none
}

type DayOfYear = Int where 0 <= it < 365

// A sun that's lower than this makes a shadow's length too sensitive to compare.
const lowest_sun = 10.0

test "a true shadow never counts against true answers" (yard: Courtyard, day: DayOfYear) {
  for hour in 0..24 {
    at = moment("00:00") + 24h * day + 1h * hour
    sun = almanac.sighting_at(yard.location, at)
    if sun.altitude < -almanac.slack { expect expected_reach(yard, :far, at) is none }
    if sun.altitude < lowest_sun { continue }
    for wall in Wall.all {
      reach = almanac.shadow_of(yard, wall, sun).round().to_int_clamped(0, 2000)
      expect not contradicts(Reading { at, wall, reach: Distance(reach) }, yard)
      calculated = shadow_reach(yard, wall, sun_at(yard.location, at).ray(yard.bearing))
      expect (min(calculated, yard.span_from(wall)) - reach).abs() <= 5 + reach / 200
    }
  }
}

// The almanac is given the page's own sun here, so that only the walls' geometry is compared.
test "an edge is expected just where there's one to see" (yard: Courtyard, day: DayOfYear) {
  for hour in 0..24 {
    at = moment("00:00") + 24h * day + 1h * hour
    position = sun_at(yard.location, at)
    if position.altitude < lowest_sun { continue }
    sun = almanac.Sighting { altitude: position.altitude, azimuth: position.azimuth }
    is_all_shade = not Wall.all.any(wall => almanac.shows_an_edge(yard, wall, sun, 1.0))
    for wall in Wall.all {
      span = yard.span_from(wall)
      expected = expected_reach(yard, wall, at) else panic("the sun is up")
      if 0 < expected < span { expect almanac.shows_an_edge(yard, wall, sun, 1.0) }

      right_across = Reading { at, wall, reach: span }
      if is_all_shade { expect not contradicts(right_across, yard) }

      reach = almanac.shadow_of(yard, wall, sun).ceil().to_int_clamped(0, 2000)
      if almanac.shows_an_edge(yard, wall, sun, 20.0) and 1 < reach < span - 10 {
        expect judge(yard, Reading { at, wall, reach: Distance(reach) })
          == if reach < 50 { :too_short } else { :agrees }
        if reach < span * 8 / 10 { expect contradicts(right_across, yard) }
      }
    }
  }
}

// A courtyard, and a true shadow of this wall that would be a check. A generated courtyard seldom
// has one.
fn draw_a_shadow(seed: u32, wall: Wall) -> (Courtyard, Reading) {
  var rng = random.new(seed)
  loop {
    yard = draw_courtyard(edit rng)
    at = moment("00:00") + 1m * rng.below(365 * 1440)
    sun = almanac.sighting_at(yard.location, at)
    if sun.altitude < lowest_sun or not almanac.shows_an_edge(yard, wall, sun, 30.0) { continue }
    reach = almanac.shadow_of(yard, wall, sun).round().to_int_clamped(0, 2000)
    if 50 <= reach < yard.span_from(wall) - 30 {
      return (yard, Reading { at, wall, reach: Distance(reach) })
    }
  }
}

test "whatever height she gave for a wall, its shadow leads her to the true one" (
  seed: u32,
  given: Height,
) {
  for wall in Wall.all {
    (yard, reading) = draw_a_shadow(seed, wall)
    height = yard.height(wall)
    expect fixes(yard.with_height(wall, given), reading, [reading]).any(fix => {
      fix is :height(named, offered)
        and named == wall
        and (offered - height).abs() <= 5 + height / 25
    })
  }
}

test "whatever bearing she gave, a true shadow leads her to one that fits it" (
  seed: u32,
  given: Bearing,
) {
  for wall in Wall.all {
    (yard, reading) = draw_a_shadow(seed, wall)
    expect fixes(Courtyard { ..yard, bearing: given }, reading, [reading])
      .any(fix => fix is :bearing(_))
  }
}
