// What she's asked to measure, and the form that takes it.
import test_tabs { css, wait }
import ../helpers { add_bare_tree, add_evergreen, enter, open_step }
import ./shadow_helpers { look_back_to, measure, verdicts }

with test_tabs

test "the page follows the clock, and shows the shadow that it expects" {
  tab = open_step("Shadow")
  wait(3h)
  expect tab.texts(css(".sky-report"))
    == ["The sun is 49° up in the south. The near wall should have the clearest shadow."]
  expect tab.texts(css(".tape")) == ["2.33 m"]
  expect tab.attribute(css(".tape .ticks"), "y1") == "800"
  expect tab.attribute(css(".tape .ticks"), "y2") == "567"
}

test "at night she can give a shadow that she saw earlier, but not one that's to come" {
  tab = open_step("Shadow", after: 13h)
  measure(tab, "Near wall", "2")
  expect tab.is_visible(
    "The sun was down at that time. Check the time, and the city in the first step."
  )

  tab.click("I looked earlier")
  for when in ["", "2027-03-02T12:00"] {
    tab.type("Date and time, by this device's clock", when)
    tab.click("Check")
    expect tab.is_visible("Give the date and time when you saw it, which can't be in the future.")
  }

  tab.type("Date and time, by this device's clock", "2027-03-01T12:00")
  measure(tab, "Near wall", "3")
  measure(tab, "Near wall", "2.3")
  expect verdicts(tab) == ["That agrees."]
}

test "a shadow can't be blank, negative or longer than the floor" {
  tab = open_step("Shadow")
  measure(tab, "Near wall", each("", "-1", "8.1"))
  expect tab.is_visible(
    "Enter a distance from 0 to 8 m, which is where you said the opposite wall is."
  )
  expect verdicts(tab).is_empty()
}

test "a side wall's shadow may reach across the floor's width" {
  tab = open_step("Shadow")
  measure(tab, "Right wall", "9.1")
  expect verdicts(tab).is_empty()
  measure(tab, "Right wall", "9")
  expect verdicts(tab).size == 1
}

test "the suggested wall doesn't change under a figure that's half typed" {
  tab = open_step("Shadow", after: 1h)
  expect tab.value("Shadow of") == "right"
  tab.type("Reach in meters", "5")
  wait(3h)
  expect tab.value("Shadow of") == "right"
}

// The low sun is behind the right wall, which shades the whole floor. At 7:50 it's just in front of
// the near wall, and at 8:10 just behind it.
test "a floor that's all in shade has no edge to measure, and doesn't count against true answers" {
  tab = open_step("Shadow", after: each(22h + 50m, 23h + 10m))
  expect tab.has_text(css(".sky-report"), "no shadow ends on the floor")
  expect tab.count(css(".tape")) == 0
  measure(tab, "Near wall", "8")
  expect verdicts(tab) == ["That fits, but proves little,"]
}

// The sun is nearly in line with the long walls, so the right wall's shadow is a 14 cm sliver.
test "in a long courtyard, she's sent to a shadow that can show a wrong height" {
  tab = open_step("Shadow", after: 3h)
  tab.click("Walls")
  for (field, figure) in [("Bearing", "345"), ("Left to right", "4"), ("Near to far", "14")] {
    enter(tab, field, figure)
  }

  tab.click("Shadow")
  expect tab.has_text(css(".sky-report"), "The near wall should have the clearest shadow.")
}

// The near wall's shadow should be about 45 cm, and the right wall's about 15.
test "if every shadow is too short, none is suggested, and she's told to wait for a lower sun" {
  tab = open_step("Shadow")
  look_back_to(tab, "2026-06-21T12:35")
  expect tab.texts(css(".sky-report")) == [
    "The sun is 82° up in the south. By your answers, the shadows that end on the floor are under 0.5 m, which is too short to check anything. Try when the sun is lower.",
  ]
  expect tab.count(css(".tape")) == 0

  // She can still choose one herself.
  tab.type("Shadow of", "Right wall")
  expect tab.count(css(".tape")) == 1
}

test "with a tree, she's told to measure clear of its shade, and the wall's shadow still agrees" {
  tab = open_step("Shadow")
  expect not tab.has_text(css(".panel"), "measure clear")
  tab.click("Walls")
  add_evergreen(tab)
  leaves = each("Evergreen", "Bare in winter")
  tab.click(leaves)
  tab.click("Shadow")
  expect tab.is_visible("This checks only the walls, so measure clear of your tree's shade.")
  tab.click("I looked earlier")
  tab.type(css("input[type=datetime-local]"), "2026-02-28T13:00")
  measure(tab, "Near wall", "2.62")
  expect verdicts(tab) == ["That agrees."]

  // The picture is of that day in February, and not of today.
  expect tab.count(css(".floor-shade ellipse")) == if leaves == "Evergreen" { 1 } else { 0 }
}

test "with two trees, she's told to measure clear of them both" {
  tab = open_step("Walls")
  add_evergreen(tab)
  add_bare_tree(tab)
  tab.click("Shadow")
  expect tab.is_visible("This checks only the walls, so measure clear of your trees' shade.")
}
