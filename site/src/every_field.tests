// Every answer that she can slide or type, for the tests that try them all.
import test_tabs { css }
import ./answers { Answers }
import ./helpers { open_with }
import ./rules/courtyard

with test_tabs

// It has a place that isn't listed, a door, a seat and a tree, so every kind of figure shows.
pub fn one_of_everything() -> Answers {
  var full = Answers { yard: courtyard.example() }
  full.yard.location.latitude = 3000
  full.yard.doors.truncate(1)
  full.yard.add_tree()
  full
}

// Each figure in those answers, with its range.
pub table Field | step: Str | label: Str               | figure: Str | range: Str {
  latitude      | "Walls"   | "Latitude"               | "30°"       | "-60 to 60°"
  longitude     | "Walls"   | "Longitude"              | "-7.99°"    | "-180 to 180°"
  bearing       | "Walls"   | "Bearing"                | "15°"       | "0 to 359°"
  width         | "Walls"   | "Left to right"          | "9 m"       | "2 to 20 m"
  depth         | "Walls"   | "Near to far"            | "8 m"       | "2 to 20 m"
  far           | "Walls"   | "Far wall"               | "6 m"       | "0.5 to 15 m"
  right         | "Walls"   | "Right wall"             | "4.5 m"     | "0.5 to 15 m"
  near          | "Walls"   | "Near wall"              | "3.2 m"     | "0.5 to 15 m"
  left          | "Walls"   | "Left wall"              | "4 m"       | "0.5 to 15 m"
  door_start    | "Walls"   | "Door 1: From left wall" | "1.6 m"     | "0 to 7.9 m"
  door_width    | "Walls"   | "Door 1: Width"          | "1.1 m"     | "0.6 to 2 m"
  tree_x        | "Walls"   | "Tree A: From left wall" | "2.2 m"     | "0.3 to 8.7 m"
  tree_y        | "Walls"   | "Tree A: From far wall"  | "2 m"       | "0.3 to 7.7 m"
  tree_height   | "Walls"   | "Tree A: Height"         | "4 m"       | "2 to 15 m but no less than its spread of 3 m"
  tree_spread   | "Walls"   | "Tree A: Spread"         | "3 m"       | "1 to 8 m but no more than its height of 4 m"
  liters        | "Habits"  | "Liters a week"          | "150 L"     | "0 to 1000 L"
  seat_x        | "Habits"  | "Seat 1: From left wall" | "7 m"       | "0.7 to 8.3 m"
  seat_y        | "Habits"  | "Seat 1: From far wall"  | "6 m"       | "0.7 to 7.3 m"
}

test "that list has every figure that she can slide or type" {
  tab = open_with(one_of_everything())
  for step in ["Walls", "Shadow", "Sun", "Habits", "Plants"] {
    tab.click(step)
    listed = Field.all.count(field => field.step == step)
    expect tab.count(css(".panel [type=range]")) == listed
    expect tab.count(css(".panel input:not([type])"))
      == listed + if step == "Shadow" { 1 } else { 0 }
  }
}
