// What has to hold on every step.
import test_tabs { css, open_tab, wait }
import ./helpers { add_evergreen }

with test_tabs

test "every step that gives hours of sun warns her when a shadow contradicts them" {
  tab = open_tab("/")
  wait(3h)
  tab.click("Shadow")
  tab.type("Reach in meters", "5")
  tab.click("Check")
  tab.click("Habits")
  tab.type("Liters a week, slider", each("150", "0"))
  for item in Step.all {
    tab.click(item.label)
    gives_hours = tab.texts(css(".panel")).join(" ").contains(" h ")
    expect gives_hours == (item is :sun | :plants)
    expect tab.has_text(css(".panel"), "so these hours may be wrong") == gives_hours
  }
}

test "every step fits a phone" {
  tab = open_tab("/")
  tab.resize(360, 740)
  if each(false, true) { add_evergreen(tab) }
  for item in Step.all {
    tab.click(item.label)
    expect not tab.overflows_horizontally(css("html"))
  }
}

test "no run of clicks and typing breaks the page" {
  set_time_limit(5m)
  tab = open_tab("/")
  tab.click(each(Step.all).label)
  tab.run_random_steps(40)
}
