// The doors on the Walls step, and the doorways in front of them.
import test_tabs { BrowserTab, css, open_tab }
import ../answers { Answers }
import ../helpers { enter, open_with, saved_in }
import ../rules/courtyard { Courtyard, Door, DoorWidth }
import ../rules/floor { Distance }

with test_tabs

test "doors are added, moved and removed" {
  tab = open_tab("/")
  tab.click("Add a door")
  tab.click("Remove door 1")
  tab.click("Remove door 1")
  tab.type("Door 1: Wall", "Left wall")
  enter(tab, "Door 1: Width", "1.5")
  enter(tab, "Door 1: From far wall", "2")
  expect ["x", "y", "width", "height"]
      .map(name => tab.attribute(css(".doorway"), name) else "")
      .join(" ")
    == "0 200 120 150"

  for _ in 0..5 { tab.click("Add a door") }
  expect tab.is_disabled("Add a door")
}

// Each doorway's left, top, width and height.
fn doorways(tab: BrowserTab) -> List<Text> {
  List.filled_by(tab.count(css(".doorway")), index => {
    doorway = css(".doorway:nth-child({index + 1} of .doorway)")
    ["x", "y", "width", "height"].map(name => tab.attribute(doorway, name) else "").join(" ")
  })
}

test "a door is measured along its own wall, and changing it leaves the others" {
  (wall, field, length, doorway) = each(
    ("Far wall", "From left wall", 500, "340 0 160 120"),
    ("Near wall", "From left wall", 500, "340 1080 160 120"),
    ("Left wall", "From far wall", 1200, "0 1040 120 160"),
    ("Right wall", "From far wall", 1200, "380 1040 120 160"),
  )
  tab = open_tab("/")
  enter(tab, "Left to right", "5")
  enter(tab, "Near to far", "12")
  tab.type("Door 2: Wall", wall)
  last_offset = F64(length - 160) / 100.0
  enter(tab, "Door 2: {field}", "99")
  expect tab.texts(css(".amount [role=alert]")) == ["Enter a number from 0 to {last_offset}."]
  enter(tab, "Door 2: {field}", "{last_offset}")
  expect doorways(tab) == ["160 1080 110 120", doorway]
  tab.click("Remove door 2")
  expect doorways(tab) == ["160 1080 110 120"]
}

test "a door that slides is shown where its doorway is, and slides back" {
  tab = open_tab("/")
  enter(tab, "Left to right", "4")
  expect tab.value("Door 2: From left wall") == "2.4" and doorways(tab)[1] == "240 0 160 120"
  enter(tab, "Left to right", "9")
  expect tab.value("Door 2: From left wall") == "3.7" and doorways(tab)[1] == "370 0 160 120"
}

test "narrowing a door that has slid leaves it where it's shown" {
  tab = open_tab("/")
  enter(tab, "Left to right", "4")
  expect tab.value("Door 2: From left wall") == "2.4"
  enter(tab, "Door 2: Width", "0.9")
  expect doorways(tab)[1] == "240 0 90 120"
}

test "a double click removes one door" {
  tab = open_tab("/")
  tab.double_click("Remove door 1")
  expect doorways(tab) == ["370 0 160 120"]
}

test "removing a door by keyboard leaves the focus on the one that takes its place" {
  tab = open_tab("/")
  tab.press_in("Remove door 1", "enter")
  expect tab.count(css(".item")) == 1 and tab.is_focused(css(".item"))
}

fn door_edges(tab: BrowserTab) -> List<Text> { tab.texts(css(".door-edges")) }

test "she's told to measure to a door's nearer edge, and where both edges then are" {
  tab = open_tab("/")
  expect tab.has_text(css(".question:has(.item select)"), "Measure to each door's nearer edge")
  expect door_edges(tab) == [
    "It runs from 1.6 to 2.7 m from the left wall.",
    "It runs from 3.7 to 5.3 m from the left wall.",
  ]
  tab.type("Door 2: Wall", "Right wall")
  expect door_edges(tab)[1] == "It runs from 3.7 to 5.3 m from the far wall."
  tab.type("Door 2: Wall", "Far wall")
  enter(tab, "Left to right", "5")
  expect door_edges(tab)[1] == "It runs from 3.4 to 5 m from the left wall."
}

test "a new door goes in the middle of the wall that has the fewest" {
  tab = open_tab("/")
  tab.click("Add a door")
  tab.click("Add a door")
  expect (tab.value("Door 3: Wall"), tab.value("Door 4: Wall")) == ("right", "left")
  edges = "It runs from 3.5 to 4.5 m from the far wall."
  expect door_edges(tab)[2..] == [edges, edges]
}

// The edges of the floor in front of a door: left, top, right and bottom. This works them out for
// itself, so don't merge it with `Courtyard.doorway`.
pub fn doorway_of(door: Door, yard: Courtyard) -> (Int, Int, Int, Int) {
  (x, y) = (min(door.offset, yard.width - door.width), min(door.offset, yard.depth - door.width))
  match door.wall {
    :far => (x, 0, x + door.width, 120)
    :near => (x, yard.depth - 120, x + door.width, yard.depth)
    :left => (0, y, 120, y + door.width)
    :right => (yard.width - 120, y, yard.width, y + door.width)
  }
}

type Decimeters = Int where 6 <= it <= 20

test "a door stays where it's shown when she gives its width" (
  side: courtyard.Side,
  door: Door,
  decimeters: Decimeters,
) {
  set_time_limit(5m)
  square = Courtyard { ..courtyard.example(), width: side, depth: side, doors: [door] }
  tab = open_with(Answers { yard: square })
  enter(tab, "Door 1: Width", "{F64(decimeters) / 10.0}")
  (start, width) = (min(door.offset, side - door.width), 10 * decimeters)
  fits = start + width <= side
  shown = Door {
    ..door,
    offset: Distance(start),
    width: if fits { DoorWidth(width) } else { door.width },
  }

  expect doorway_of(saved_in(tab).yard.doors[0], square) == doorway_of(shown, square)
  expect tab.count(css(".amount [role=alert]")) == if fits { 0 } else { 1 }
}

test "the edges that she reads under each door are those of the doorway that's kept clear" (
  yard: Courtyard,
) {
  set_time_limit(5m)
  expected = yard.doors.map(door => {
    (left, top, right, bottom) = doorway_of(door, yard)
    (start, end, origin) = if door.wall is :far | :near {
      (left, right, "left")
    } else {
      (top, bottom, "far")
    }

    "It runs from {F64(start) / 100.0} to {F64(end) / 100.0} m from the {origin} wall."
  })

  expect open_with(Answers { yard }).texts(css(".door-edges")) == expected
}
