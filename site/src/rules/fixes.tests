import random
import ./almanac
import ./courtyard { example }
import ./floor { Distance }
import ./samples { draw_courtyard, on_9_january, seen }

// These two shadows are what a courtyard at a bearing of 45 would have.
const first = seen("12:30", :near, 295)
const second = seen("12:30", :right, 453)

test "a short shadow could mean a lower wall or another bearing" {
  expect fixes(example(), first, [first]) == [Fix.height(:near, 225), :bearing(45)]
}

test "a second shadow that agrees rules out the bearing" {
  expect fixes(example(), first, [first, seen("12:30", :right, 185)]) == [Fix.height(:near, 225)]
}

test "turning the courtyard can explain two shadows at once" {
  turned = Fix.bearing(45).applied_to(example())
  expect judge(turned, first) == :agrees and judge(turned, second) == :agrees
}

test "a compass that was read backward is turned all the way round" {
  backward = Courtyard { ..example(), bearing: 195 }
  readings = [seen("12:30", :near, 416), seen("12:30", :right, 185)]
  expect fixes(backward, readings[0], readings) == [Fix.bearing(15)]
}

// A courtyard, and a true shadow of this wall that would be a check. A generated courtyard seldom
// has one.
fn draw_a_shadow(seed: u32, wall: Wall) -> (Courtyard, Reading) {
  var rng = random.new(seed)
  loop {
    yard = draw_courtyard(edit rng)
    at = on_9_january("00:00") + 1m * rng.below(365 * 1440)
    sun = almanac.sighting_at(yard.location, at)
    if sun.altitude < almanac.lowest_sun or not almanac.shows_an_edge(yard, wall, sun, 30.0) {
      continue
    }

    reach = almanac.shadow_of(yard, wall, sun).round().to_int_clamped(0, 2000)
    if 50 <= reach < yard.span_from(wall) - 30 {
      return (yard, Reading { at, wall, reach: Distance(reach) })
    }
  }
}

test "whatever height she gave for a wall, its shadow leads her to the true one" (
  seed: u32,
  given: Height,
) {
  for wall in Wall.all {
    (yard, reading) = draw_a_shadow(seed, wall)
    height = yard.height(wall)
    expect fixes(yard.with_height(wall, given), reading, [reading]).any(fix => {
      fix is :height(named, offered)
        and named == wall
        and (offered - height).abs() <= 5 + height / 25
    })
  }
}

test "whatever bearing she gave, a true shadow leads her to one that fits it" (
  seed: u32,
  given: Bearing,
) {
  for wall in Wall.all {
    (yard, reading) = draw_a_shadow(seed, wall)
    expect fixes(Courtyard { ..yard, bearing: given }, reading, [reading])
      .any(fix => fix is :bearing(_))
  }
}
