// A test's clock starts at 9:00 UTC on 1 March 2027. The expected lengths were worked out
// separately, from NOAA's position for the sun.
import test_tabs { BrowserTab, css, wait }
import ../helpers { add_evergreen, enter, open_step }

with test_tabs

fn measure(tab: BrowserTab, wall: Str, meters: Str) {
  tab.type("Shadow of", wall)
  enter(tab, "Reach in meters", meters)
}

fn verdicts(tab: BrowserTab) -> List<Text> { tab.texts(css(".reading p b")) }

fn corrections(tab: BrowserTab) -> List<Text> { tab.texts(css(".reading .row button:not(.icon)")) }

test "the page follows the clock, and shows the shadow that it expects" {
  tab = open_step("Shadow")
  wait(3h)
  expect tab.texts(css(".sky-report"))
    == ["The sun is 49° up in the south. The near wall should have the clearest shadow."]
  expect tab.texts(css(".tape")) == ["2.33 m"]
  expect tab.attribute(css(".tape .ticks"), "y1") == "800"
  expect tab.attribute(css(".tape .ticks"), "y2") == "567"
}

test "a shadow that agrees stops agreeing when its wall is changed" {
  tab = open_step("Shadow", after: 3h)
  enter(tab, "Reach in meters", "2.4")
  expect verdicts(tab) == ["That agrees."]
  tab.click("Walls")
  enter(tab, "Near wall", "5")
  tab.click("Shadow")
  tab.reload()
  expect verdicts(tab) == ["That doesn't agree."]
  tab.click("Forget Near wall, 2.4 m")
  expect verdicts(tab).is_empty()
}

test "a wrong height is corrected, and the correction can be undone" {
  tab = open_step("Shadow", after: 3h)
  measure(tab, "Near wall", "3.5")
  expect tab.is_visible("That doesn't agree. By your answers, it would reach 2.33 m.")
  tab.click("Make the near wall 4.8 m")
  expect verdicts(tab) == ["That agrees."]
  expect tab.texts(css(".wall-near .wall-label")) == ["Near wall · south · 4.8 m"]
  tab.click("Undo")
  expect tab.texts(css(".wall-near .wall-label")) == ["Near wall · south · 3.2 m"]
}

test "a wrong bearing is corrected for two shadows at once" {
  tab = open_step("Shadow", after: 3h)
  measure(tab, "Near wall", "1.48")
  tab.click("Make the bearing 40°")
  measure(tab, "Right wall", "3.25")
  expect verdicts(tab) == ["That agrees.", "That agrees."]
  tab.click("Undo")
  tab.click("Walls")
  expect tab.value("Bearing") == "15"
}

test "no correction is offered that another shadow rules out" {
  tab = open_step("Shadow", after: 3h)
  measure(tab, "Near wall", "1.48")
  expect tab.is_visible("Make the bearing 40°")
  measure(tab, "Right wall", "2.1")
  expect corrections(tab) == ["Make the near wall 2.05 m"]
}

test "forgetting one shadow keeps the same wall's others" {
  tab = open_step("Shadow", after: 3h)
  measure(tab, "Near wall", "5")
  wait(1m)
  measure(tab, "Near wall", "2.3")
  tab.click("Forget Near wall, 2.3 m")
  expect verdicts(tab) == ["That doesn't agree."]
}

fn status_in(tab: BrowserTab, step: Str) -> Text {
  tab.click(step)
  status = tab.texts(css(".shadow-status")).join(" ")
  tab.click("Shadow")
  status
}

fn status_of_plan(tab: BrowserTab) -> Text { status_in(tab, "Plants") }

test "one shadow that disagrees puts the plan in doubt, whichever was measured first" {
  shadows = [("Near wall", "2.3"), ("Right wall", "5")]
  tab = open_step("Shadow", after: 3h)
  for (wall, meters) in each(shadows.list(), shadows.reversed()) { measure(tab, wall, meters) }
  expect verdicts(tab).sorted() == ["That agrees.", "That doesn't agree."]
  expect status_of_plan(tab).starts_with("A shadow that you measured doesn't agree")
  tab.click("Forget Right wall, 5 m")
  expect status_of_plan(tab)
    == "Checked against 1 real shadow: the near wall. Not yet checked: the far, right and left walls."
}

test "the plan counts the shadows that agree, and not those that prove little" {
  tab = open_step("Shadow", after: 3h)
  measure(tab, "Far wall", "0")
  expect verdicts(tab) == ["That fits, but proves little,"]
  expect status_of_plan(tab) == "Not yet checked against a real shadow"
  measure(tab, "Near wall", "2.3")
  measure(tab, "Right wall", "2.1")
  expect status_of_plan(tab)
    == "Checked against 2 real shadows: the right and near walls. Not yet checked: the far and left walls."

  // The same wall's shadow at a later time is another shadow, and doesn't replace the first.
  wait(1m)
  measure(tab, "Near wall", "2.3")
  expect status_of_plan(tab)
    == "Checked against 3 real shadows: the right and near walls. Not yet checked: the far and left walls."
}

test "a shadow puts the plan in doubt if she moves to a city where it was night" {
  tab = open_step("Shadow", after: 3h)
  measure(tab, "Near wall", "2.3")
  tab.click("Walls")
  tab.type("City", "Los Angeles")
  expect status_of_plan(tab).starts_with("A shadow that you measured doesn't agree")
  expect verdicts(tab) == ["That can't be."]
}

test "at night she can give a shadow that she saw earlier, but not one that's to come" {
  tab = open_step("Shadow", after: 13h)
  measure(tab, "Near wall", "2")
  expect tab.is_visible(
    "The sun was down at that time. Check the time, and the city in the first step."
  )

  tab.click("I looked earlier")
  for when in ["", "2027-03-02T12:00"] {
    tab.type("Date and time, by this device's clock", when)
    tab.click("Check")
    expect tab.is_visible("Give the date and time when you saw it, which can't be in the future.")
  }

  tab.type("Date and time, by this device's clock", "2027-03-01T12:00")
  measure(tab, "Near wall", "3")
  measure(tab, "Near wall", "2.3")
  expect verdicts(tab) == ["That agrees."]
}

test "a shadow can't be blank, negative or longer than the floor" {
  tab = open_step("Shadow")
  measure(tab, "Near wall", each("", "-1", "8.1"))
  expect tab.is_visible(
    "Enter a distance from 0 to 8 m, which is where you said the opposite wall is."
  )
  expect verdicts(tab).is_empty()
}

test "a side wall's shadow may reach across the floor's width" {
  tab = open_step("Shadow")
  measure(tab, "Right wall", "9.1")
  expect verdicts(tab).is_empty()
  measure(tab, "Right wall", "9")
  expect verdicts(tab).size == 1
}

test "the suggested wall doesn't change under a figure that's half typed" {
  tab = open_step("Shadow", after: 1h)
  expect tab.value("Shadow of") == "right"
  tab.type("Reach in meters", "5")
  wait(3h)
  expect tab.value("Shadow of") == "right"
}

fn set_near_wall(tab: BrowserTab, meters: Str) {
  tab.click("Walls")
  enter(tab, "Near wall", meters)
  tab.click("Shadow")
}

// A 10.5 m wall's shadow would reach 7.64 m of the 8. Any wall over 11 m would shade it all.
test "shade that goes right across the floor confirms no height" {
  tab = open_step("Shadow", after: 3h)
  set_near_wall(tab, "10.5")
  measure(tab, "Near wall", each("8", "7.95"))
  expect verdicts(tab) == ["That fits, but proves little,"]
  expect status_of_plan(tab) == "Not yet checked against a real shadow"
}

// Half of all bearings would put this wall in the sun.
test "a wall that casts no shadow gets no correction" {
  tab = open_step("Shadow", after: 3h)
  measure(tab, "Near wall", "0")
  expect verdicts(tab) == ["That doesn't agree."]
  expect corrections(tab).is_empty()
  expect tab.has_text(css(".reading"), "can't show which answer is wrong")
}

// A 15 m wall's shadow would reach 10.9 m.
test "an edge that's short of the opposite wall doesn't fit a shadow that would go far past it" {
  tab = open_step("Shadow", after: 3h)
  set_near_wall(tab, "15")
  measure(tab, "Near wall", "7.6")
  expect verdicts(tab) == ["That doesn't agree."]
  expect tab.is_visible("Make the near wall 10.45 m")
}

// The low sun is behind the right wall, which shades the whole floor. At 7:50 it's just in front of
// the near wall, and at 8:10 just behind it.
test "a floor that's all in shade has no edge to measure, and doesn't count against true answers" {
  tab = open_step("Shadow", after: each(22h + 50m, 23h + 10m))
  expect tab.has_text(css(".sky-report"), "no shadow ends on the floor")
  expect tab.count(css(".tape")) == 0
  measure(tab, "Near wall", "8")
  expect verdicts(tab) == ["That fits, but proves little,"]
}

test "no height is offered whose shadow's edge would miss the floor" {
  tab = open_step("Shadow")
  measure(tab, "Near wall", "3")
  expect verdicts(tab) == ["That doesn't agree."]
  expect corrections(tab) == ["Make the bearing 2°"]
}

test "undoing a correction leaves a height that she has typed since" {
  tab = open_step("Shadow", after: 3h)
  measure(tab, "Near wall", "3.5")
  tab.click("Make the near wall 4.8 m")
  set_near_wall(tab, "4.75")
  tab.click("Undo")
  expect tab.texts(css(".wall-near .wall-label")) == ["Near wall · south · 4.75 m"]
}

// Two liters only water an aloe, and these walls leave it no sun.
test "a plan that's empty because of a wrong height is in doubt too" {
  tab = open_step("Shadow", after: 3h)
  measure(tab, "Near wall", "2.3")
  set_near_wall(tab, "15")
  tab.click("Habits")
  enter(tab, "Liters a week", "2")
  tab.click("Plants")
  expect tab.has_text(css(".panel"), "Nothing on the list suits these answers.")
  expect status_of_plan(tab).starts_with("A shadow that you measured doesn't agree")
}

// The sun is nearly in line with the long walls, so the right wall's shadow is a 14 cm sliver.
test "in a long courtyard, she's sent to a shadow that can show a wrong height" {
  tab = open_step("Shadow", after: 3h)
  tab.click("Walls")
  for (field, figure) in [("Bearing", "345"), ("Left to right", "4"), ("Near to far", "14")] {
    enter(tab, field, figure)
  }

  tab.click("Shadow")
  expect tab.has_text(css(".sky-report"), "The near wall should have the clearest shadow.")
}

fn look_back_to(tab: BrowserTab, when: Str) {
  tab.click("I looked earlier")
  tab.type("Date and time, by this device's clock", when)
}

// The 5 cm shadow would fit the right wall at 8 m as well as at its 4.5.
test "a shadow under half a meter is too short to confirm anything" {
  (clock, meters) = each(("13:22", "0.05"), ("13:04", "0.49"))
  tab = open_step("Shadow")
  look_back_to(tab, "2026-02-28T{clock}")
  measure(tab, "Right wall", meters)
  expect verdicts(tab) == ["That fits, but it's too short to check anything."]
  expect status_of_plan(tab) == "Not yet checked against a real shadow"
}

test "a shadow of half a meter is long enough" {
  tab = open_step("Shadow")
  look_back_to(tab, "2026-02-28T13:04")
  measure(tab, "Right wall", "0.5")
  expect verdicts(tab) == ["That agrees."]
}

test "a short shadow can contradict her answers, but gets no correction" {
  tab = open_step("Shadow")
  look_back_to(tab, "2026-02-28T13:00")
  measure(tab, "Near wall", "0.3")
  expect tab.is_visible("That doesn't agree. By your answers, it would reach 2.62 m.")
  expect corrections(tab).is_empty()
  expect tab.has_text(css(".reading"), "too short to show which answer is wrong")
  expect status_of_plan(tab).starts_with("A shadow that you measured doesn't agree")
}

// The near wall's shadow should be about 45 cm, and the right wall's about 15.
test "if every shadow is too short, none is suggested, and she's told to wait for a lower sun" {
  tab = open_step("Shadow")
  look_back_to(tab, "2026-06-21T12:35")
  expect tab.texts(css(".sky-report")) == [
    "The sun is 82° up in the south. By your answers, the shadows that end on the floor are under 0.5 m, which is too short to check anything. Try when the sun is lower.",
  ]
  expect tab.count(css(".tape")) == 0

  // She can still choose one herself.
  tab.type("Shadow of", "Right wall")
  expect tab.count(css(".tape")) == 1
}

test "the Sun and Plants steps name the walls that are checked, and those that aren't" {
  step = each("Sun", "Plants")
  tab = open_step("Shadow")
  look_back_to(tab, "2026-02-28T13:00")
  measure(tab, "Near wall", "2.62")
  expect status_in(tab, step)
    == "Checked against 1 real shadow: the near wall. Not yet checked: the far, right and left walls."
  measure(tab, "Right wall", "0.58")
  expect status_in(tab, step)
    == "Checked against 2 real shadows: the right and near walls. Not yet checked: the far and left walls."
  measure(tab, "Left wall", "3")
  expect status_in(tab, step)
    == "A shadow that you measured doesn't agree with your answers, so these hours may be wrong. Go back to Shadow before you buy anything."
}

test "the walls' names fit a phone" {
  tab = open_step("Shadow", after: 3h)
  tab.resize(360, 740)
  measure(tab, "Near wall", "2.3")
  measure(tab, "Right wall", "2.1")
  tab.click(each("Sun", "Plants"))
  expect tab.count(css(".shadow-status")) == 2 and not tab.overflows_horizontally(css(".panel"))
}

test "a side wall's height is corrected too" {
  tab = open_step("Shadow")
  look_back_to(tab, "2026-02-28T15:00")
  measure(tab, "Left wall", "3")
  expect verdicts(tab) == ["That doesn't agree."]
  expect corrections(tab).has("Make the left wall 4.8 m")
}

test "a bearing in the last quarter of the compass is offered too" {
  tab = open_step("Shadow")
  tab.click("Walls")
  enter(tab, "Bearing", "285")
  tab.click("Shadow")
  look_back_to(tab, "2026-02-28T13:00")
  measure(tab, "Near wall", "1.48")
  expect verdicts(tab) == ["That doesn't agree."]
  expect corrections(tab).has("Make the bearing 310°")
}

// A 3.55 m wall would fit the second shadow best, but not the first. One of 3.45 m fits both.
test "a height is offered that's between what two shadows say" {
  tab = open_step("Shadow", after: 3h)
  measure(tab, "Near wall", "2.3")
  wait(1m)
  measure(tab, "Near wall", "2.6")
  expect verdicts(tab) == ["That doesn't agree.", "That agrees."]
  tab.click("Make the near wall 3.45 m")
  expect verdicts(tab) == ["That agrees.", "That agrees."]
}

// The best fit would be about 15.6 m, which is more than the page takes.
test "the highest wall is offered if it's close enough" {
  tab = open_step("Shadow")
  look_back_to(tab, "2026-06-21T12:35")
  measure(tab, "Near wall", "2.2")
  expect corrections(tab) == ["Make the near wall 15 m"]
}

test "with a tree, she's told to measure clear of its shade, and the wall's shadow still agrees" {
  tab = open_step("Shadow")
  expect not tab.has_text(css(".panel"), "measure clear")
  tab.click("Walls")
  add_evergreen(tab)
  leaves = each("Evergreen", "Bare in winter")
  tab.click(leaves)
  tab.click("Shadow")
  expect tab.is_visible("This checks only the walls, so measure clear of your tree's shade.")
  tab.click("I looked earlier")
  tab.type(css("input[type=datetime-local]"), "2026-02-28T13:00")
  measure(tab, "Near wall", "2.62")
  expect verdicts(tab) == ["That agrees."]

  // The picture is of that day in February, and not of today.
  expect tab.count(css(".floor-shade ellipse")) == if leaves == "Evergreen" { 1 } else { 0 }
}

const settled = "The bearing is checked to within 10°."

const in_doubt =
  "The bearing is still in doubt. Measure a second wall's shadow at the same time of day."

// What the Shadow step, the Sun step, the plan and its print all say of the bearing.
fn status_of_bearing(tab: BrowserTab) -> Text {
  said = tab.texts(css(".bearing-status"))
  for (step, is_printing) in [("Sun", false), ("Plants", false), ("Plants", true)] {
    tab.click(step)
    tab.set_printing(is_printing)
    expect tab.texts(css(".bearing-status")) == said
    tab.set_printing(false)
  }

  tab.click("Shadow")
  said.join(" ")
}

fn measure_at(tab: BrowserTab, when: Str, wall: Str, meters: Str) {
  look_back_to(tab, when)
  measure(tab, wall, meters)
}

// These are the true shadows at a bearing of 15.
test "a bearing that's 35 degrees out is in doubt, until a second wall's shadow corrects it" {
  tab = open_step("Shadow")
  tab.click("Walls")
  enter(tab, "Bearing", "340")
  tab.click("Shadow")
  measure_at(tab, "2026-12-21T12:30", "Near wall", "4.43")
  expect verdicts(tab) == ["That agrees."]
  expect status_of_plan(tab).starts_with("Checked against 1 real shadow: the near wall.")
  expect status_of_bearing(tab) == in_doubt

  measure(tab, "Right wall", "1.67")
  expect verdicts(tab) == ["That doesn't agree.", "That agrees."]
  expect status_of_bearing(tab) == ""
  tab.click("Make the bearing 15°")
  expect status_of_bearing(tab) == settled
}

// A bearing of 350 fits both.
test "two walls can be checked while the bearing is still in doubt" {
  tab = open_step("Shadow")
  measure_at(tab, "2026-12-21T12:30", "Near wall", "4.43")
  measure_at(tab, "2026-06-21T16:30", "Left wall", "5.13")
  expect status_of_plan(tab).starts_with("Checked against 2 real shadows: the near and left walls.")
  expect status_of_bearing(tab) == in_doubt
}

test "one wall's shadows at two times can settle the bearing" {
  tab = open_step("Shadow")
  measure_at(tab, "2026-12-21T10:30", "Near wall", "4.18")
  measure_at(tab, "2026-12-21T14:30", "Near wall", "5.8")
  expect status_of_bearing(tab) == settled
}

// Only a narrow range round 15 fits this shadow, but so does one round 165.
test "a bearing on the far side of the compass keeps hers in doubt" {
  tab = open_step("Shadow")
  expect status_of_plan(tab) == "Not yet checked against a real shadow"
  expect status_of_bearing(tab) == ""
  measure_at(tab, "2026-12-21T12:30", "Right wall", "1.67")
  expect status_of_bearing(tab) == in_doubt
}
