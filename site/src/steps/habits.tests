import test_tabs { BrowserTab, css }
import ../helpers { add_evergreen, enter, open_phone, open_step, point_on_floor }
import ../rules/plants { Plant }

with test_tabs

fn first_seat(tab: BrowserTab) -> Text {
  "{tab.value("Seat 1: From left wall")}, {tab.value("Seat 1: From far wall")}"
}

test "her habits outlast a reload" {
  tab = open_step("Habits")
  choices = ["No scent", "Either way", "Once a week", "Morning"]
  for choice in choices { tab.click(choice) }
  enter(tab, "Liters a week", "75")
  tab.reload()
  expect tab.texts(css(".panel [aria-pressed=true]")).join(", ") == choices.join(", ")
  expect tab.texts(css(".cans")) == ["That's more than 7 watering cans of 10 L."]
}

test "her limit is rounded to a whole liter, and counted in watering cans" {
  (typed, shown, count) = each(
    ("5", "5", "part of a watering can"),
    ("10", "10", "1 watering can"),
    ("19.5", "20", "2 watering cans"),
  )
  tab = open_step("Habits")
  enter(tab, "Liters a week", typed)
  expect tab.value("Liters a week") == shown
  expect tab.texts(css(".cans")) == ["That's {count} of 10 L."]
}

test "she's told to measure a seat to its middle" {
  expect open_step("Habits")
    .has_text(css(".question:has(.item)"), "Measure to the middle of each seat.")
}

test "a seat is said to be in the sun just when it is" {
  tab = open_step("Habits")
  expect tab.texts(css(".exposure")) == ["In the shade on a summer evening"]
  tab.click("Afternoon")
  expect tab.texts(css(".exposure")) == ["In the sun on a summer afternoon"]
  enter(tab, "Seat 1: From left wall", "1")
  expect tab.texts(css(".exposure")) == ["In the shade on a summer afternoon"]
}

// The afternoon sun is in the west, and throws the crown's shade about 3.5 m to the right.
test "a seat in her tree's shade is said to be in the shade" {
  tab = open_step("Habits")
  tab.click("Afternoon")
  enter(tab, "Seat 1: From left wall", "6")
  enter(tab, "Seat 1: From far wall", "2")
  expect tab.texts(css(".exposure")) == ["In the sun on a summer afternoon"]
  tab.click("Walls")
  add_evergreen(tab)
  tab.click("Habits")
  expect tab.texts(css(".exposure")) == ["In the shade on a summer afternoon"]
}

test "a seat is dragged from where it's held, stops at the wall, and stays when it's let go" {
  tab = open_step("Habits")
  point_on_floor(tab, 730, 600)
  tab.pointer_down()
  point_on_floor(tab, 330, 200)
  expect first_seat(tab) == "3, 2"
  point_on_floor(tab, 330, -100)
  tab.pointer_up()
  point_on_floor(tab, 500, 500)
  expect first_seat(tab) == "3, 0.7"
  expect tab.attribute(css(".seat"), "transform") == "translate(300 70)"
}

test "on a phone, a finger drags a seat straight up, and the page stays where it is" {
  tab = open_phone()
  tab.tap("Habits")
  (picture, layout) = (css(".picture"), Frame(courtyard.example()))
  (seat, goal) = (layout.on_floor(700.0, 600.0), layout.on_floor(700.0, 200.0))
  tab.finger_down(picture, seat.x, seat.y)
  top = tab.bounding_box(picture).y
  tab.finger_move(picture, goal.x, goal.y)
  tab.finger_up()
  expect first_seat(tab) == "7, 2" and tab.bounding_box(picture).y == top
}

test "a second finger neither moves the seat that's held nor lets it go" {
  tab = open_step("Habits")
  (picture, layout) = (css(".picture"), Frame(courtyard.example()))
  (seat, goal) = (layout.on_floor(700.0, 600.0), layout.on_floor(300.0, 200.0))
  tab.finger_down(picture, seat.x, seat.y)
  tab.finger_down(picture, 300.0, 600.0, finger: 2)
  tab.finger_move(picture, 400.0, 400.0, finger: 2)
  tab.finger_up(finger: 2)
  expect first_seat(tab) == "7, 6"
  tab.finger_move(picture, goal.x, goal.y)
  tab.finger_up()
  expect first_seat(tab) == "3, 2"
}

test "dragging the bare floor moves nothing" {
  tab = open_step("Habits")
  point_on_floor(tab, 200, 200)
  tab.pointer_down()
  point_on_floor(tab, 300, 300)
  tab.pointer_up()
  expect first_seat(tab) == "7, 6"
}

test "a seat that another tab removes in the middle of a drag stays removed" {
  (tab, other) = (open_step("Habits"), open_step("Habits"))
  point_on_floor(tab, 700, 600)
  tab.pointer_down()
  other.click("Remove seat 1")
  point_on_floor(tab, 300, 300)
  tab.pointer_up()
  expect tab.count(css(".seat")) == 0 and other.count(css(".seat")) == 0
}

test "there can be three seats, each in its own place" {
  tab = open_step("Habits")
  tab.click("Add a seat")
  tab.click("Add a seat")
  expect tab.is_disabled("Add a seat")
  tab.click("Remove seat 1")
  expect first_seat(tab) == "2.2, 2"
  expect tab.count(css(".seat")) == 2
}

test "moving or removing one seat leaves the others" {
  tab = open_step("Habits")
  tab.click("Add a seat")
  enter(tab, "Seat 2: From far wall", "3")
  expect first_seat(tab) == "7, 6" and tab.value("Seat 2: From far wall") == "3"
  tab.click("Remove seat 2")
  expect first_seat(tab) == "7, 6" and tab.count(css(".seat")) == 1
}

test "each button about scent or fruit means what it says" {
  (scent, fruit, taste) = each(
    ("I love it", "Yes, please", Taste.wanted),
    ("I don't mind", "Either way", Taste.indifferent),
    ("No scent", "Too messy", Taste.unwanted),
  )
  tab = open_step("Habits")
  tab.click(scent)
  tab.click(fruit)
  tab.click("Plants")
  (reasons, standings) = (tab.texts(css(".reason")).join(" "), tab.texts(css(".standing span")))
  expect reasons.contains("Its scent comes at dusk") == (taste == :wanted)
  expect reasons.contains("Expect ") == (taste == :wanted)
  expect (standings[Int(Plant.rose)] == "You want no scent") == (taste == :unwanted)
  expect (standings[Int(Plant.olive)] == "You want no fruit") == (taste == :unwanted)
}
