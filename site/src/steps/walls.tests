import test_tabs { BrowserTab, css, open_tab }
import ../helpers { enter }

with test_tabs

test "the picture follows the answers, which outlast a reload" {
  tab = open_tab("/")
  enter(tab, "Bearing", "130")
  enter(tab, "Right wall", "7.25")
  tab.type("Left wall, slider", "250")
  enter(tab, "Left to right", "5")
  enter(tab, "Near to far", "12")
  tab.click("There's a fountain in the middle")
  tab.reload()
  expect tab.texts(css(".wall-label")) == [
    "Far wall · southeast · 6 m",
    "Right wall · southwest · 7.25 m",
    "Near wall · northwest · 3.2 m",
    "Left wall · northeast · 2.5 m",
  ]
  expect tab.attribute(css(".picture svg"), "width") == "500"
  expect tab.attribute(css(".picture svg"), "height") == "1200"
  expect tab.attribute(css(".compass"), "transform") == "translate(52 52) rotate(-130)"
  expect tab.count(css(".fountain")) == 0
}

test "a place that isn't listed starts from the last city's figures" {
  tab = open_tab("/")
  tab.type("City", "Cape Town")
  tab.type("City", "Somewhere else")
  expect (tab.value("Latitude"), tab.value("Longitude")) == ("-33.92", "18.42")
  enter(tab, "Latitude", "-34.5")
  tab.reload()
  expect (tab.value("Latitude"), tab.value("Longitude")) == ("-34.5", "18.42")
  enter(tab, "Longitude", "-58.4")
  expect (tab.value("Latitude"), tab.value("Longitude")) == ("-34.5", "-58.4")
}

test "doors are added, moved and removed" {
  tab = open_tab("/")
  tab.click("Add a door")
  tab.click("Remove door 1")
  tab.click("Remove door 1")
  tab.type("Door 1: Wall", "Left wall")
  enter(tab, "Door 1: Width", "1.5")
  enter(tab, "Door 1: From far wall", "2")
  expect ["x", "y", "width", "height"]
      .map(name => tab.attribute(css(".doorway"), name) else "")
      .join(" ")
    == "0 200 120 150"

  for _ in 0..5 { tab.click("Add a door") }
  expect tab.is_disabled("Add a door")
}

// Each doorway's left, top, width and height.
fn doorways(tab: BrowserTab) -> List<Text> {
  List.filled_by(tab.count(css(".doorway")), index => {
    doorway = css(".doorway:nth-child({index + 1} of .doorway)")
    ["x", "y", "width", "height"].map(name => tab.attribute(doorway, name) else "").join(" ")
  })
}

test "a door is measured along its own wall, and changing it leaves the others" {
  (wall, field, length, doorway) = each(
    ("Far wall", "From left wall", 500, "340 0 160 120"),
    ("Near wall", "From left wall", 500, "340 1080 160 120"),
    ("Left wall", "From far wall", 1200, "0 1040 120 160"),
    ("Right wall", "From far wall", 1200, "380 1040 120 160"),
  )
  tab = open_tab("/")
  enter(tab, "Left to right", "5")
  enter(tab, "Near to far", "12")
  tab.type("Door 2: Wall", wall)
  last_offset = F64(length - 160) / 100.0
  enter(tab, "Door 2: {field}", "99")
  expect tab.texts(css(".amount [role=alert]")) == ["Enter a number from 0 to {last_offset}."]
  enter(tab, "Door 2: {field}", "{last_offset}")
  expect doorways(tab) == ["160 1080 110 120", doorway]
  tab.click("Remove door 2")
  expect doorways(tab) == ["160 1080 110 120"]
}

test "a door that slides is shown where its doorway is, and slides back" {
  tab = open_tab("/")
  enter(tab, "Left to right", "4")
  expect tab.value("Door 2: From left wall") == "2.4" and doorways(tab)[1] == "240 0 160 120"
  enter(tab, "Left to right", "9")
  expect tab.value("Door 2: From left wall") == "3.7" and doorways(tab)[1] == "370 0 160 120"
}

test "saved answers that break the limits give way to the example" {
  tab = open_tab("/")
  enter(tab, "Left to right", "7")
  saved = tab.stored(:local, "answers") else panic("nothing was saved")
  tab.store(:local, "answers", saved.replace(`"width":700`, `"width":0`))
  tab.reload()
  expect tab.value("Left to right") == "9"
}

test "a double click removes one door" {
  tab = open_tab("/")
  tab.double_click("Remove door 1")
  expect doorways(tab) == ["370 0 160 120"]
}

test "removing a door by keyboard leaves the focus on the one that takes its place" {
  tab = open_tab("/")
  tab.press_in("Remove door 1", "enter")
  expect tab.count(css(".item")) == 1 and tab.is_focused(css(".item"))
}

test "narrowing a door that has slid leaves it where it's shown" {
  tab = open_tab("/")
  enter(tab, "Left to right", "4")
  expect tab.value("Door 2: From left wall") == "2.4"
  enter(tab, "Door 2: Width", "0.9")
  expect doorways(tab)[1] == "240 0 90 120"
}

fn door_edges(tab: BrowserTab) -> List<Text> { tab.texts(css(".door-edges")) }

test "she's told to measure to a door's nearer edge, and where both edges then are" {
  tab = open_tab("/")
  expect tab.has_text(css(".question:has(.item select)"), "Measure to each door's nearer edge")
  expect door_edges(tab) == [
    "It runs from 1.6 to 2.7 m from the left wall.",
    "It runs from 3.7 to 5.3 m from the left wall.",
  ]
  tab.type("Door 2: Wall", "Right wall")
  expect door_edges(tab)[1] == "It runs from 3.7 to 5.3 m from the far wall."
  tab.type("Door 2: Wall", "Far wall")
  enter(tab, "Left to right", "5")
  expect door_edges(tab)[1] == "It runs from 3.4 to 5 m from the left wall."
}
