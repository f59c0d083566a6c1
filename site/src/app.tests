// The way through the steps, and what has to hold on every one.
import test_tabs { css, open_tab, wait }
import ./helpers { add_evergreen }

with test_tabs

test "README.md's example runs as it's shown" {
  tab = open_tab("/")
  tab.click("Check a shadow")
  tab.click("See the sun")
  expect tab.texts(css(".corners td:nth-child(2)")) == ["3.8 h", "2.3 h", "0.0 h", "0.0 h", "0.0 h"]
  tab.click("On to water and habits")
  tab.click("Show what will grow")
  expect tab.texts(css(".plant h3"))
    == ["Lemon", "Poet's jasmine", "Clivia", "Olive", "Acanthus", "Grapevine"]
  expect tab.is_visible("131 L of your 150 L a week")
  for line in [
    "By the right wall, 3.7 m from the far wall and 1.2 m from the right wall",
    "Give it 25 L twice a week",
    "Expect lemons for much of the year. It's fragrant by day, 2.4 m from a seat.",
  ] {
    expect tab.has_text(css(".plant:first-child"), line)
  }
}

test "every step that gives hours of sun warns her when a shadow contradicts them" {
  tab = open_tab("/")
  wait(3h)
  tab.click("Shadow")
  tab.type("Reach in meters", "5")
  tab.click("Check")
  tab.click("Habits")
  tab.type("Liters a week, slider", each("150", "0"))
  for item in Step.all {
    tab.click(item.label)
    gives_hours = tab.texts(css(".panel")).join(" ").contains(" h ")
    expect gives_hours == (item is :sun | :plants)
    expect tab.has_text(css(".panel"), "so these hours may be wrong") == gives_hours
  }
}

test "every step fits a phone" {
  tab = open_tab("/")
  tab.resize(360, 740)
  if each(false, true) { add_evergreen(tab) }
  for item in Step.all {
    tab.click(item.label)
    expect not tab.overflows_horizontally(css("html"))
  }
}

test "no run of clicks and typing breaks the page" {
  set_time_limit(5m)
  tab = open_tab("/")
  tab.click(each(Step.all).label)
  tab.run_random_steps(40)
}
