// What the later steps say of the walls and the bearing that her shadows have checked.
import random
import test_tabs { BrowserTab, css, wait }
import ../answers { Answers }
import ../helpers { enter, open_step, open_with }
import ../rules/almanac
import ../rules/courtyard
import ../rules/floor { Distance }
import ../rules/samples { utc }
import ../rules/shadow_check { Reading }
import ./shadow_helpers {
  look_back_to, measure, measure_at, set_near_wall, status_in, status_of_plan, verdicts,
}

with test_tabs

test "the plan says whether a shadow has borne out the answers" {
  tab = open_step("Plants")
  expect tab.texts(css(".shadow-status")) == ["Not yet checked against a real shadow"]
  wait(3h)
  tab.click("Shadow")
  enter(tab, "Reach in meters", "2.3")
  tab.click("Plants")
  expect tab.texts(css(".shadow-status")) == [
    "Checked against 1 real shadow: the near wall.",
    "Not yet checked: the far, right and left walls.",
  ]
  tab.click("Shadow")
  enter(tab, "Reach in meters", "5")
  tab.click("Plants")
  expect tab.has_text(css(".shadow-status"), "doesn't agree with your answers")
}

test "one shadow that disagrees puts the plan in doubt, whichever was measured first" {
  shadows = [("Near wall", "2.3"), ("Right wall", "5")]
  tab = open_step("Shadow", after: 3h)
  for (wall, meters) in each(shadows.list(), shadows.reversed()) { measure(tab, wall, meters) }
  expect verdicts(tab).sorted() == ["That agrees.", "That doesn't agree."]
  expect status_of_plan(tab).starts_with("A shadow that you measured doesn't agree")
  tab.click("Forget Right wall, 5 m")
  expect status_of_plan(tab)
    == "Checked against 1 real shadow: the near wall. Not yet checked: the far, right and left walls."
}

test "the plan counts the shadows that agree, and not those that prove little" {
  tab = open_step("Shadow", after: 3h)
  measure(tab, "Far wall", "0")
  expect verdicts(tab) == ["That fits, but proves little,"]
  expect status_of_plan(tab) == "Not yet checked against a real shadow"
  measure(tab, "Near wall", "2.3")
  measure(tab, "Right wall", "2.1")
  expect status_of_plan(tab)
    == "Checked against 2 real shadows: the right and near walls. Not yet checked: the far and left walls."

  // The same wall's shadow at a later time is another shadow, and doesn't replace the first.
  wait(1m)
  measure(tab, "Near wall", "2.3")
  expect status_of_plan(tab)
    == "Checked against 3 real shadows: the right and near walls. Not yet checked: the far and left walls."
}

test "a shadow puts the plan in doubt if she moves to a city where it was night" {
  tab = open_step("Shadow", after: 3h)
  measure(tab, "Near wall", "2.3")
  tab.click("Walls")
  tab.type("City", "Los Angeles")
  expect status_of_plan(tab).starts_with("A shadow that you measured doesn't agree")
  expect verdicts(tab) == ["That can't be."]
}

// Two liters only water an aloe, and these walls leave it no sun.
test "a plan that's empty because of a wrong height is in doubt too" {
  tab = open_step("Shadow", after: 3h)
  measure(tab, "Near wall", "2.3")
  set_near_wall(tab, "15")
  tab.click("Habits")
  enter(tab, "Liters a week", "2")
  tab.click("Plants")
  expect tab.has_text(css(".panel"), "Nothing on the list suits these answers.")
  expect status_of_plan(tab).starts_with("A shadow that you measured doesn't agree")
}

test "the Sun and Plants steps name the walls that are checked, and those that aren't" {
  step = each("Sun", "Plants")
  tab = open_step("Shadow")
  look_back_to(tab, "2026-02-28T13:00")
  measure(tab, "Near wall", "2.62")
  expect status_in(tab, step)
    == "Checked against 1 real shadow: the near wall. Not yet checked: the far, right and left walls."
  measure(tab, "Right wall", "0.58")
  expect status_in(tab, step)
    == "Checked against 2 real shadows: the right and near walls. Not yet checked: the far and left walls."
  measure(tab, "Left wall", "3")
  expect status_in(tab, step)
    == "A shadow that you measured doesn't agree with your answers, so these hours may be wrong. Go back to Shadow before you buy anything."
}

test "the walls' names fit a phone" {
  tab = open_step("Shadow", after: 3h)
  tab.resize(360, 740)
  measure(tab, "Near wall", "2.3")
  measure(tab, "Right wall", "2.1")
  tab.click(each("Sun", "Plants"))
  expect tab.count(css(".shadow-status")) == 2 and not tab.overflows_horizontally(css(".panel"))
}

// A true shadow of about this length, from a midsummer day, when all four walls cast one.
fn true_shadow(yard: Courtyard, wall: Wall, about: Int) -> Reading {
  midnight = utc("2026-06-21T00:00:00")
  for minute in 420..1080 {
    at = midnight + 1m * minute
    sun = almanac.sighting_at(yard.location, at)
    reach = almanac.shadow_of(yard, wall, sun).round().to_int_clamped(0, 2000)
    if (reach - about).abs() < 5 and almanac.shows_an_edge(yard, wall, sun, 20.0) {
      return Reading { at, wall, reach: Distance(reach) }
    }
  }

  panic("the {wall.name} wall casts no such shadow")
}

test "a wall is called checked just when a long enough shadow of its own agrees" {
  riad = courtyard.example()
  measured = Wall.all.filter(_ => each(false, true))
  shadows = Wall.all.map(wall => true_shadow(riad, wall, 30))
    + measured.map(wall => true_shadow(riad, wall, 70))
  tab = open_with(Answers { yard: riad, readings: shadows })
  tab.click("Sun")
  status = tab.texts(css(".shadow-status")).join(" ")
  (checked, unchecked) = status.cut_text("Not yet checked")
  expect Wall.all.filter(wall => checked.contains(wall.name)) == measured
  expect (unchecked is none) == (measured.size == 4)
  if not measured.is_empty() {
    expect Wall.all.all(wall => (unchecked else "").contains(wall.name) != measured.has(wall))
  }
}

const bearing_checked = "The bearing is checked to within 10°."

const bearing_in_doubt =
  "The bearing is still in doubt. Measure a second wall's shadow at the same time of day."

// What the Shadow step, the Sun step, the plan and its print all say of the bearing.
fn status_of_bearing(tab: BrowserTab) -> Text {
  said = tab.texts(css(".bearing-status"))
  for (step, is_printing) in [("Sun", false), ("Plants", false), ("Plants", true)] {
    tab.click(step)
    tab.set_printing(is_printing)
    expect tab.texts(css(".bearing-status")) == said
    tab.set_printing(false)
  }

  tab.click("Shadow")
  said.join(" ")
}

// These are the true shadows at a bearing of 15.
test "a bearing that's 35 degrees out is in doubt, until a second wall's shadow corrects it" {
  tab = open_step("Shadow")
  tab.click("Walls")
  enter(tab, "Bearing", "340")
  tab.click("Shadow")
  measure_at(tab, "2026-12-21T12:30", "Near wall", "4.43")
  expect verdicts(tab) == ["That agrees."]
  expect status_of_plan(tab).starts_with("Checked against 1 real shadow: the near wall.")
  expect status_of_bearing(tab) == bearing_in_doubt

  measure(tab, "Right wall", "1.67")
  expect verdicts(tab) == ["That doesn't agree.", "That agrees."]
  expect status_of_bearing(tab) == ""
  tab.click("Make the bearing 15°")
  expect status_of_bearing(tab) == bearing_checked
}

// A bearing of 350 fits both.
test "two walls can be checked while the bearing is still in doubt" {
  tab = open_step("Shadow")
  measure_at(tab, "2026-12-21T12:30", "Near wall", "4.43")
  measure_at(tab, "2026-06-21T16:30", "Left wall", "5.13")
  expect status_of_plan(tab).starts_with("Checked against 2 real shadows: the near and left walls.")
  expect status_of_bearing(tab) == bearing_in_doubt
}

test "one wall's shadows at two times can check the bearing" {
  tab = open_step("Shadow")
  measure_at(tab, "2026-12-21T10:30", "Near wall", "4.18")
  measure_at(tab, "2026-12-21T14:30", "Near wall", "5.8")
  expect status_of_bearing(tab) == bearing_checked
}

// Only a narrow range round 15 fits this shadow, but so does one round 165.
test "a bearing on the far side of the compass keeps hers in doubt" {
  tab = open_step("Shadow")
  expect status_of_plan(tab) == "Not yet checked against a real shadow"
  expect status_of_bearing(tab) == ""
  measure_at(tab, "2026-12-21T12:30", "Right wall", "1.67")
  expect status_of_bearing(tab) == bearing_in_doubt
}

// She measures true shadows, and is unlucky enough to pick only those that fit the bearing she
// gave.
fn shadows_that_fit(real: Courtyard, given: Courtyard, count: Int, seed: Int) -> List<Reading> {
  new_year = utc("2026-01-01T00:00:00")
  var rng = random.new(seed), found = List<Reading>()
  for _ in 0..2000 {
    (at, wall) = (new_year + 1m * rng.below(365 * 1440), Wall.all[rng.below(4)])
    sun = almanac.sighting_at(real.location, at)
    if sun.altitude < 10.0 or not almanac.shows_an_edge(real, wall, sun, 20.0) { continue }
    reach = almanac.shadow_of(real, wall, sun).round().to_int_clamped(0, 2000)
    reading = Reading { at, wall, reach: Distance(reach) }
    if shadow_check.judge(given, reading) == :agrees { found.push(reading) }
    if found.size == count { break }
  }

  found
}

test "true shadows never get a wrong bearing called checked, and the page always says which it is" {
  set_time_limit(5m)
  var rng = random.new(3), times_checked = 0
  for index, error in [0, 11, -11, 12, -15, 35, -35, 90, -120, 150] {
    for count in [1, 2, 6] {
      real = Courtyard { ..courtyard.example(), bearing: rng.below(360) }
      given = Courtyard { ..real, bearing: (real.bearing + error).floor_mod(360) }
      tab = open_with(Answers {
        yard: given,
        readings: shadows_that_fit(real, given, count, index),
      })

      tab.click("Sun")
      says = [
        "Checked against",
        "The bearing is checked to within 10°",
        "The bearing is still in doubt",
      ].map(words => tab.has_text(css(".panel"), words))
      expect says == [true, false, true] or (error == 0 and says == [true, true, false])
      if says[1] { times_checked += 1 }
      tab.close()
    }
  }

  expect times_checked > 0
}
