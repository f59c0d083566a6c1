import test_tabs { css, open_tab, wait }
import ./helpers { add_evergreen, enter }

with test_tabs

test "each wall is labeled with its side and its height" {
  expect open_tab("/").texts(css(".wall-label")) == [
    "Far wall · north · 6 m",
    "Right wall · east · 4.5 m",
    "Near wall · south · 3.2 m",
    "Left wall · west · 4 m",
  ]
}

// The winter noon sun is 34.93 degrees up, so the near wall's shadow is 3.2 m / tan(34.93) = 4.58 m
// long. It points north, which is 15 degrees to the left.
test "the shadows follow the season and the time" {
  tab = open_tab("/")
  tab.click("Winter")
  tab.type("Time of day", "720")
  expect tab.texts(css(".sundial b")) == ["12:00"]
  expect tab.attribute(css(".floor-shade polygon:last-child"), "points")
    == "900.0,800.0 0.0,800.0 -118.6,357.5 781.4,357.5"
  expect tab.attribute(css(".picture .sun"), "transform") == "translate(628 976)"

  tab.type("Time of day", "1100")
  expect tab.count(css(".picture.night")) == 1 and tab.count(css(".picture .sun")) == 0
}

// Cape Town's winter day runs from 7:08 to 16:52, and its summer day from 4:52 to 19:08.
test "south of the equator, the picture's winter still has the short day" {
  tab = open_tab("/")
  tab.type("City", "Cape Town")
  tab.type("Time of day", "1110")
  tab.click("Winter")
  expect tab.count(css(".picture.night")) == 1
  tab.click("Summer")
  expect tab.count(css(".picture.night")) == 0

  // People sit at 18:30 on a summer evening.
  tab.click("Habits")
  expect tab.count(css(".picture .sun")) == 1
}

test "her tree is drawn where it stands on every step, with a shadow wherever the walls have one" {
  tab = open_tab("/")
  add_evergreen(tab)
  enter(tab, "Tree A: From left wall", "8")
  enter(tab, "Left to right", "6")
  tab.click("Habits")
  tab.click("Morning")
  for item in [Step.walls, :shadow, :sun, :habits] {
    tab.click(item.label)
    expect tab.attribute(css(".own-tree"), "transform") == "translate(570 250)"
    expect tab.attribute(css(".own-tree .crown"), "r") == "200"
    expect tab.count(css(".floor-shade ellipse")) == if item == :sun { 0 } else { 1 }
  }

  tab.click("Plants")
  expect tab.count(css(".own-tree")) == 1 and tab.count(css(".floor-shade ellipse[ry='200']")) == 1
}

// At winter's noon, the crown's middle is 4 m up, so its shadow is 4 m / tan(34.93) = 5.73 m to the
// north, and is 2 m / sin(34.93) = 3.49 m from its middle to each end. Most of it is on the far
// wall.
test "a crown shades the floor and the wall behind it, unless it's bare" {
  tab = open_tab("/")
  add_evergreen(tab)
  tab.click("Winter")
  tab.type("Time of day", "720")
  expect tab.attribute(css(".floor-shade ellipse"), "rx") == "349.3"
  expect tab.attribute(css(".floor-shade ellipse"), "transform")
    == "translate(101.8,-303.1) rotate(75.00)"
  expect tab.attribute(css(".wall-far .crown-shade"), "points") != ""
  expect tab.attribute(css(".wall-near .crown-shade"), "points") == ""

  tab.click("Bare in winter")
  expect tab.count(css(".floor-shade ellipse, .crown-shade")) == 0
  expect tab.count(css(".own-tree.bare")) == 1
  tab.click("Spring and autumn")
  expect tab.count(css(".floor-shade ellipse")) == 1 and tab.count(css(".own-tree.bare")) == 0
}

test "the day plays until sunset, and then starts again from sunrise" {
  tab = open_tab("/")
  tab.click("Winter")
  tab.click("Play the day")
  wait(20s)
  expect tab.texts(css(".sundial b")) == ["17:00"]
  tab.click("Play the day")
  expect tab.is_focused("Pause")
  tab.click("Pause")
  wait(5s)
  expect tab.texts(css(".sundial b")) == ["7:02"]
}

test "moving the slider stops the day from playing" {
  tab = open_tab("/")
  tab.click("Play the day")
  wait(1s)
  tab.type("Time of day", "600")
  wait(1s)
  expect tab.texts(css(".sundial b")) == ["10:00"]
}

test "starting over asks first, and then brings back the example" {
  tab = open_tab("/")
  tab.type("Far wall, slider", "900")
  tab.click("Habits")
  tab.click("Start over")
  tab.press("escape")
  expect tab.texts(css(".wall-far .wall-label")) == ["Far wall · north · 9 m"]
  tab.click("Start over")
  tab.click("Erase my answers")
  expect tab.value("Far wall") == "6"
}

test "two tabs share the answers, and each keeps its own step" {
  (first, second) = (open_tab("/"), open_tab("/"))
  second.click("Habits")
  first.type("Far wall, slider", "900")
  second.click("No scent")
  first.type("Left wall, slider", "300")
  second.reload()
  expect second.texts(css(".wall-far .wall-label")) == ["Far wall · north · 9 m"]
  expect second.attribute("No scent", "aria-pressed") == "true"
  expect first.is_visible("Describe your courtyard")
}

test "every step that gives hours of sun warns her when a shadow contradicts them" {
  tab = open_tab("/")
  wait(3h)
  tab.click("Shadow")
  tab.type("Reach in meters", "5")
  tab.click("Check")
  tab.click("Habits")
  tab.type("Liters a week, slider", each("150", "0"))
  for item in Step.all {
    tab.click(item.label)
    gives_hours = tab.texts(css(".panel")).join(" ").contains(" h ")
    expect gives_hours == (item is :sun | :plants)
    expect tab.has_text(css(".panel"), "so these hours may be wrong") == gives_hours
  }
}

test "every step fits a phone" {
  tab = open_tab("/")
  tab.resize(360, 740)
  if each(false, true) { add_evergreen(tab) }
  for item in Step.all {
    tab.click(item.label)
    expect not tab.overflows_horizontally(css("html"))
  }
}

test "no run of clicks and typing breaks the page" {
  set_time_limit(5m)
  tab = open_tab("/")
  tab.click(each(Step.all).label)
  tab.run_random_steps(40)
}
