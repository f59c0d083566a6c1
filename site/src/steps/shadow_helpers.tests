// How the tests measure a shadow, and read what the page makes of it. Each starts and ends on the
// Shadow step. A test's clock starts at 9:00 UTC on 1 March 2027, and the lengths that the tests
// expect were worked out separately, from NOAA's position for the sun.
import test_tabs { BrowserTab, css }
import ../helpers { enter }

pub fn measure(tab: BrowserTab, wall: Str, meters: Str) {
  tab.type("Shadow of", wall)
  enter(tab, "Reach in meters", meters)
}

pub fn look_back_to(tab: BrowserTab, when: Str) {
  tab.click("I looked earlier")
  tab.type("Date and time, by this device's clock", when)
}

pub fn measure_at(tab: BrowserTab, when: Str, wall: Str, meters: Str) {
  look_back_to(tab, when)
  measure(tab, wall, meters)
}

pub fn set_near_wall(tab: BrowserTab, meters: Str) {
  tab.click("Walls")
  enter(tab, "Near wall", meters)
  tab.click("Shadow")
}

pub fn verdicts(tab: BrowserTab) -> List<Text> { tab.texts(css(".reading p b")) }

pub fn corrections(tab: BrowserTab) -> List<Text> {
  tab.texts(css(".reading .row button:not(.icon)"))
}

pub fn status_in(tab: BrowserTab, step: Str) -> Text {
  tab.click(step)
  status = tab.texts(css(".shadow-status")).join(" ")
  tab.click("Shadow")
  status
}

pub fn status_of_plan(tab: BrowserTab) -> Text { status_in(tab, "Plants") }
