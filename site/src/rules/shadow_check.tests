import ./almanac
import ./courtyard { Wall, example }
import ./samples { on_9_january, seen }

// At 12:30 the sun is 36.24 degrees up, at a bearing of 177.42. So the 3.2 m near wall, which is at
// 195, casts 3.2 * cos(17.58) / tan(36.24) = 4.16 m.
test "a shadow agrees if it's within 10 cm and a twentieth of what's expected" {
  verdicts =
    [387, 388, 449, 450].map(reach => judge(example(), seen("12:30", :near, Distance(reach))))
  expect verdicts == [Verdict.disagrees(417), :agrees, :agrees, :disagrees(417)]
}

test "a sunlit wall, a floor that's all in shade and a night confirm nothing" {
  expect judge(example(), seen("12:30", :far, 0)) == :unrevealing
  expect judge(example().with_height(:near, 900), seen("12:30", :near, 800)) == :unrevealing
  expect judge(example(), seen("23:00", :near, 400)) == :sun_was_down
}

type DayOfYear = Int where 0 <= it < 365

test "a true shadow never counts against true answers" (yard: Courtyard, day: DayOfYear) {
  for hour in 0..24 {
    at = on_9_january("00:00") + 24h * day + 1h * hour
    sun = almanac.sighting_at(yard.location, at)
    if sun.altitude < -almanac.slack {
      expect expected_reach(yard, :far, sun_at(yard.location, at).ray(yard.bearing)) is none
    }

    if sun.altitude < almanac.lowest_sun { continue }
    for wall in Wall.all {
      reach = almanac.shadow_of(yard, wall, sun).round().to_int_clamped(0, 2000)
      expect not contradicts(Reading { at, wall, reach: Distance(reach) }, yard)
      calculated = shadow_reach(yard, wall, sun_at(yard.location, at).ray(yard.bearing))
      expect (min(calculated, yard.span_from(wall)) - reach).abs() <= 5 + reach / 200
    }
  }
}

// The almanac is given the page's own sun here, so that only the walls' geometry is compared.
test "an edge is expected just where there's one to see" (yard: Courtyard, day: DayOfYear) {
  for hour in 0..24 {
    at = on_9_january("00:00") + 24h * day + 1h * hour
    position = sun_at(yard.location, at)
    if position.altitude < almanac.lowest_sun { continue }
    sun = almanac.Sighting { altitude: position.altitude, azimuth: position.azimuth }
    is_all_shade = not Wall.all.any(wall => almanac.shows_an_edge(yard, wall, sun, 1.0))
    for wall in Wall.all {
      span = yard.span_from(wall)
      expected = expected_reach(yard, wall, position.ray(yard.bearing)) else panic("the sun is up")
      if 0 < expected < span { expect almanac.shows_an_edge(yard, wall, sun, 1.0) }

      right_across = Reading { at, wall, reach: span }
      if is_all_shade { expect not contradicts(right_across, yard) }

      reach = almanac.shadow_of(yard, wall, sun).ceil().to_int_clamped(0, 2000)
      if almanac.shows_an_edge(yard, wall, sun, 20.0) and 1 < reach < span - 10 {
        expect judge(yard, Reading { at, wall, reach: Distance(reach) })
          == if reach < 50 { :too_short } else { :agrees }
        if reach < span * 8 / 10 { expect contradicts(right_across, yard) }
      }
    }
  }
}
