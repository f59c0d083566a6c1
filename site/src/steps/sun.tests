// The expected hours were worked out separately, from NOAA's position for the sun.
import test_tabs { BrowserTab, css, open_tab }
import ../cities { City }
import ../helpers { add_evergreen, enter, open_step, point_on_floor }
import ../rules/almanac

with test_tabs

fn is_tiled(tab: BrowserTab, hours: Int, tile: Str) -> Bool {
  (tab.attribute(css(".mosaic .hours-{hours}"), "d") else "").contains(tile)
}

test "the table has each corner's hours in each season" {
  expect open_step("Sun").texts(css(".corners td")).chunks(4).map(row => row.join(", ")) == [
    "Far left corner, 3.8 h, 4.7 h, 2.9 h",
    "Far right corner, 2.3 h, 4.0 h, 5.2 h",
    "Near left corner, 0.0 h, 0.2 h, 5.2 h",
    "Near right corner, 0.0 h, 0.0 h, 1.2 h",
    "Middle, 0.0 h, 5.7 h, 7.2 h",
  ]
}

fn minutes_in(hours: Str) -> Int {
  6 * (hours.replace(".", "").replace(" h", "").to_int() else panic("no hours in {hours}"))
}

// Spring comes in September there. At this bearing, March would give two of these places other
// hours.
test "south of the equator, the table, the map and the chart have the almanac's hours" {
  yard = Courtyard {
    ..courtyard.example(),
    location: City.cape_town.location(),
    bearing: 30,
    depth: 1300,
  }

  tab = open_tab("/")
  tab.type("City", "Cape Town")
  enter(tab, "Bearing", "30")
  enter(tab, "Near to far", "13")
  tab.click("Sun")
  places = [(50, 50), (850, 50), (50, 1250), (850, 1250), (450, 650)]
  for row, (x, y) in places {
    cells = tab.texts(css(".corners tbody tr:nth-child({row + 1}) td"))
    tab.click(cells[0])
    for column, (season, month) in [("Winter", 6), ("Spring and autumn", 9), ("Summer", 12)] {
      expect almanac.minutes_of_sun(yard, Point { x, y }, month)
        .allows(minutes_in(cells[column + 1]))
      tab.click(css(".segmented button", text: season))
      expect tab.texts(css(".probe")) == [cells[column + 1]]
    }

    for index, hours in tab.texts(css(".year li b")) {
      expect almanac.minutes_of_sun(yard, Point { x, y }, index + 1).allows(minutes_in(hours))
    }
  }
}

test "the step says which day its summer is" {
  (city, day) = each(("Marrakech", "21 June"), ("Cape Town", "21 December"))
  tab = open_tab("/")
  tab.type("City", city)
  tab.click("Sun")
  expect tab.has_text(css(".lead"), "Summer here is {day}.")
}

test "the map shows the season that's chosen" {
  (far_left, near_right) = ("M0 0H26V26H0Z", "M873 773H900V800H873Z")
  tab = open_step("Sun")
  tab.click(css(".segmented button", text: "Winter"))
  expect is_tiled(tab, 3, far_left) and is_tiled(tab, 0, near_right)
  expect tab.texts(css(".probe")) == ["2.3 h"]
  tab.click(css(".segmented button", text: "Summer"))
  expect is_tiled(tab, 2, far_left) and not is_tiled(tab, 3, far_left)
  expect tab.texts(css(".probe")) == ["5.2 h"]
}

test "the year's chart follows the place that's chosen" {
  tab = open_step("Sun")
  june = ".year li:nth-child(6)"
  expect tab.attribute(css("{june} svg"), "aria-label") == "Sun from 11:42 to 16:54"
  expect ["x", "width"].map(name => tab.attribute(css("{june} .sunny"), name) else "").join(" ")
    == "702 312"

  tab.click("Middle")
  expect tab.texts(css(".year li b")).join(" ").replace(" h", "")
    == "2.3 4.6 5.7 6.3 6.9 7.2 6.9 6.3 5.7 4.5 2.3 0.0"
}

test "any spot on the map can be charted" {
  tab = open_step("Sun")
  point_on_floor(tab, 450, 320)
  tab.pointer_down()
  tab.pointer_up()
  expect tab.has_text(css(".question"), "3.2 m from the far wall and 4.5 m from the left wall")
  expect tab.texts(css(".year li:last-child b")) == ["2.6 h"]
}

test "raising the near wall takes winter sun from the far corners" {
  tab = open_tab("/")
  enter(tab, "Near wall", "9")
  tab.click("Sun")
  expect tab.texts(css(".corners td:nth-child(2)")) == ["0.5 h", "0.1 h", "0.0 h", "0.0 h", "0.0 h"]
}

test "her tree's shade is in the table, the chart and the map while it has leaves" {
  (leaves, corner, february) = each(
    ("Evergreen", "Far left corner, 3.1 h, 1.5 h, 2.1 h", "1.4 h"),
    ("Bare in winter", "Far left corner, 3.8 h, 1.5 h, 2.1 h", "4.3 h"),
  )
  tab = open_tab("/")
  add_evergreen(tab)
  tab.click(leaves)
  tab.click("Sun")
  rows = tab.texts(css(".corners td")).chunks(4).map(row => row.join(", "))
  expect rows[0] == corner and rows[4] == "Middle, 0.0 h, 5.7 h, 7.2 h"
  tab.click("Far left corner")
  expect tab.texts(css(".year li:nth-child(2) b")) == [february]
  bars = ".year li:nth-child(2) .sunny"
  widths = List.filled_by(tab.count(css(bars)), index => {
    tab.attribute(css("{bars}:nth-child({index + 1} of .sunny)"), "width")?.to_int()
      else panic("no width")
  })

  expect widths.sum() == minutes_in(february)
  expect tab.texts(css(".probe")) == ["1.5 h"] and is_tiled(tab, 1, "M26 26H52V53H26Z")
}

test "the arrow keys move the spot, and stop at the wall" {
  tab = open_step("Sun")
  for key in ["left", "up", "up", "up"] { tab.press_in(css(".pickable"), key) }
  expect tab.has_text(css(".question"), "0.1 m from the far wall and 0.7 m from the right wall")
}
