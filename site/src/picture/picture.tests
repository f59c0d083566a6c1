// What the picture shows of the walls, her trees and their shadows.
import test_tabs { css, open_tab }
import ../helpers { add_evergreen, enter }

with test_tabs

test "each wall is labeled with its side and its height" {
  expect open_tab("/").texts(css(".wall-label")) == [
    "Far wall · north · 6 m",
    "Right wall · east · 4.5 m",
    "Near wall · south · 3.2 m",
    "Left wall · west · 4 m",
  ]
}

// The winter noon sun is 34.93 degrees up, so the near wall's shadow is 3.2 m / tan(34.93) = 4.58 m
// long. It points north, which is 15 degrees to the left.
test "the shadows follow the season and the time" {
  tab = open_tab("/")
  tab.click("Winter")
  tab.type("Time of day", "720")
  expect tab.texts(css(".sundial b")) == ["12:00"]
  expect tab.attribute(css(".floor-shade polygon:last-child"), "points")
    == "900.0,800.0 0.0,800.0 -118.6,357.5 781.4,357.5"
  expect tab.attribute(css(".picture .sun"), "transform") == "translate(628 976)"

  tab.type("Time of day", "1100")
  expect tab.count(css(".picture.night")) == 1 and tab.count(css(".picture .sun")) == 0
}

// Cape Town's winter day runs from 7:08 to 16:52, and its summer day from 4:52 to 19:08.
test "south of the equator, the picture's winter still has the short day" {
  tab = open_tab("/")
  tab.type("City", "Cape Town")
  tab.type("Time of day", "1110")
  tab.click("Winter")
  expect tab.count(css(".picture.night")) == 1
  tab.click("Summer")
  expect tab.count(css(".picture.night")) == 0

  // People sit at 18:30 on a summer evening.
  tab.click("Habits")
  expect tab.count(css(".picture .sun")) == 1
}

test "her tree is drawn where it stands on every step, with a shadow wherever the walls have one" {
  tab = open_tab("/")
  add_evergreen(tab)
  enter(tab, "Tree A: From left wall", "8")
  enter(tab, "Left to right", "6")
  tab.click("Habits")
  tab.click("Morning")
  for step in ["Walls", "Shadow", "Sun", "Habits"] {
    tab.click(step)
    expect tab.attribute(css(".own-tree"), "transform") == "translate(570 250)"
    expect tab.attribute(css(".own-tree .crown"), "r") == "200"
    expect tab.count(css(".floor-shade ellipse")) == if step == "Sun" { 0 } else { 1 }
  }

  tab.click("Plants")
  expect tab.count(css(".own-tree")) == 1 and tab.count(css(".floor-shade ellipse[ry='200']")) == 1
}

// At winter's noon, the crown's middle is 4 m up, so its shadow is 4 m / tan(34.93) = 5.73 m to the
// north, and is 2 m / sin(34.93) = 3.49 m from its middle to each end. Most of it is on the far
// wall.
test "a crown shades the floor and the wall behind it, unless it's bare" {
  tab = open_tab("/")
  add_evergreen(tab)
  tab.click("Winter")
  tab.type("Time of day", "720")
  expect tab.attribute(css(".floor-shade ellipse"), "rx") == "349.3"
  expect tab.attribute(css(".floor-shade ellipse"), "transform")
    == "translate(101.8,-303.1) rotate(75.00)"
  expect tab.attribute(css(".wall-far .crown-shade"), "points") != ""
  expect tab.attribute(css(".wall-near .crown-shade"), "points") == ""

  tab.click("Bare in winter")
  expect tab.count(css(".floor-shade ellipse, .crown-shade")) == 0
  expect tab.count(css(".own-tree.bare")) == 1
  tab.click("Spring and autumn")
  expect tab.count(css(".floor-shade ellipse")) == 1 and tab.count(css(".own-tree.bare")) == 0
}
