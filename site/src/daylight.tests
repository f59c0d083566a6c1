import test_tabs { css, open_tab, wait }

with test_tabs

test "the day plays until sunset, and then starts again from sunrise" {
  tab = open_tab("/")
  tab.click("Winter")
  tab.click("Play the day")
  wait(20s)
  expect tab.texts(css(".sundial b")) == ["17:00"]
  tab.click("Play the day")
  expect tab.is_focused("Pause")
  tab.click("Pause")
  wait(5s)
  expect tab.texts(css(".sundial b")) == ["7:02"]
}

test "moving the slider stops the day from playing" {
  tab = open_tab("/")
  tab.click("Play the day")
  wait(1s)
  tab.type("Time of day", "600")
  wait(1s)
  expect tab.texts(css(".sundial b")) == ["10:00"]
}
