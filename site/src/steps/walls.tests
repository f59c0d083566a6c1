import test_tabs { css, open_tab }
import ../helpers { enter }

with test_tabs

test "the picture follows the answers, which outlast a reload" {
  tab = open_tab("/")
  enter(tab, "Bearing", "130")
  enter(tab, "Right wall", "7.25")
  tab.type("Left wall, slider", "250")
  enter(tab, "Left to right", "5")
  enter(tab, "Near to far", "12")
  tab.click("There's a fountain in the middle")
  tab.reload()
  expect tab.texts(css(".wall-label")) == [
    "Far wall · southeast · 6 m",
    "Right wall · southwest · 7.25 m",
    "Near wall · northwest · 3.2 m",
    "Left wall · northeast · 2.5 m",
  ]
  expect tab.attribute(css(".picture svg"), "width") == "500"
  expect tab.attribute(css(".picture svg"), "height") == "1200"
  expect tab.attribute(css(".compass"), "transform") == "translate(52 52) rotate(-130)"
  expect tab.count(css(".fountain")) == 0
}

test "a place that isn't listed starts from the last city's figures" {
  tab = open_tab("/")
  tab.type("City", "Cape Town")
  tab.type("City", "Somewhere else")
  expect (tab.value("Latitude"), tab.value("Longitude")) == ("-33.92", "18.42")
  enter(tab, "Latitude", "-34.5")
  tab.reload()
  expect (tab.value("Latitude"), tab.value("Longitude")) == ("-34.5", "18.42")
  enter(tab, "Longitude", "-58.4")
  expect (tab.value("Latitude"), tab.value("Longitude")) == ("-34.5", "-58.4")
}
