import test_tabs { css, open_tab, role }
import ./helpers { enter }

with test_tabs

test "the picture follows the answers, which outlast a reload" {
  tab = open_tab("/")
  enter(tab, "Bearing", "130")
  enter(tab, "Right wall", "7.25")
  tab.type("Left wall, slider", "250")
  enter(tab, "Left to right", "5")
  enter(tab, "Near to far", "12")
  tab.click("There's a fountain in the middle")
  tab.reload()
  expect tab.texts(css(".wall-label")) == [
    "Far wall · southeast · 6 m",
    "Right wall · southwest · 7.25 m",
    "Near wall · northwest · 3.2 m",
    "Left wall · northeast · 2.5 m",
  ]
  expect tab.attribute(css(".picture svg"), "width") == "500"
  expect tab.attribute(css(".picture svg"), "height") == "1200"
  expect tab.attribute(css(".compass"), "transform") == "translate(52 52) rotate(-130)"
  expect tab.count(css(".fountain")) == 0
}

test "a height that's out of range is refused, with the range" {
  tab = open_tab("/")
  enter(tab, "Far wall", each("0.49", "15.01", "-3", "600"))
  expect tab.texts(css(".amount [role=alert]")) == ["Enter a number from 0.5 to 15."]
  expect tab.value("Far wall") == "6"
  enter(tab, "Far wall", "15")
  expect tab.count(css(".amount [role=alert]")) == 0
}

test "a height that's blank or isn't a number changes nothing" {
  tab = open_tab("/")
  enter(tab, "Far wall", each("", "tall"))
  expect tab.texts(css(".wall-far .wall-label")) == ["Far wall · north · 6 m"]
}

test "a place that isn't listed starts from the last city's figures" {
  tab = open_tab("/")
  tab.type("City", "Cape Town")
  tab.type("City", "Somewhere else")
  expect (tab.value("Latitude"), tab.value("Longitude")) == ("-33.92", "18.42")
  enter(tab, "Latitude", "-34.5")
  tab.reload()
  expect (tab.value("Latitude"), tab.value("Longitude")) == ("-34.5", "18.42")
}

test "doors are added, moved and removed" {
  tab = open_tab("/")
  tab.click("Add a door")
  tab.click("Remove door 1")
  tab.click("Remove door 1")
  tab.type("Door 1: Wall", "Left wall")
  enter(tab, "Door 1: Width", "1.5")
  enter(tab, "Door 1: From far wall", "2")
  expect ["x", "y", "width", "height"]
      .map(name => tab.attribute(css(".doorway"), name) else "")
      .join(" ")
    == "0 200 120 150"

  for _ in 0..5 { tab.click("Add a door") }
  expect tab.is_disabled("Add a door")
}

test "saved answers that break the limits give way to the example" {
  tab = open_tab("/")
  enter(tab, "Left to right", "7")
  saved = tab.stored(:local, "answers") else panic("nothing was saved")
  tab.store(:local, "answers", saved.replace(`"width":700`, `"width":0`))
  tab.reload()
  expect tab.value("Left to right") == "9"
}
