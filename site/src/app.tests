import test_tabs { css, open_tab, wait }

with test_tabs

test "each wall is labeled with its side and its height" {
  expect open_tab("/").texts(css(".wall-label")) == [
    "Far wall · north · 6 m",
    "Right wall · east · 4.5 m",
    "Near wall · south · 3.2 m",
    "Left wall · west · 4 m",
  ]
}

// The winter noon sun is 34.93 degrees up, so the near wall's shadow is 3.2 m / tan(34.93) = 4.58 m
// long. It points north, which is 15 degrees to the left.
test "the shadows follow the season and the time" {
  tab = open_tab("/")
  tab.click("Winter")
  tab.type("Time of day", "720")
  expect tab.texts(css(".sundial b")) == ["12:00"]
  expect tab.attribute(css(".floor-shade polygon:last-child"), "points")
    == "900.0,800.0 0.0,800.0 -118.6,357.5 781.4,357.5"
  expect tab.count(css(".picture .sun")) == 1

  tab.type("Time of day", "1100")
  expect tab.count(css(".picture.night")) == 1 and tab.count(css(".picture .sun")) == 0
}

test "the day plays until sunset, and then starts again from sunrise" {
  tab = open_tab("/")
  tab.click("Winter")
  tab.click("Play the day")
  wait(20s)
  expect tab.texts(css(".sundial b")) == ["17:00"]
  tab.click("Play the day")
  tab.click("Pause")
  wait(5s)
  expect tab.texts(css(".sundial b")) == ["7:02"]
}

test "moving the slider stops the day from playing" {
  tab = open_tab("/")
  tab.click("Play the day")
  wait(1s)
  tab.type("Time of day", "600")
  wait(1s)
  expect tab.texts(css(".sundial b")) == ["10:00"]
}
