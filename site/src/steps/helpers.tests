import test_tabs { BrowserTab, css }
import ../picture/frame { Frame }
import ../rules/courtyard

pub fn enter(tab: BrowserTab, field: Str, text: Str) {
  tab.type(field, text)
  tab.press("enter")
}

// On the Walls step, adds a first tree at (2.5, 2.5), which is 6 m high and 4 m across.
pub fn add_evergreen(tab: BrowserTab) {
  tab.click("Add a tree")
  enter(tab, "Tree 1: From left wall", "2.5")
  enter(tab, "Tree 1: From far wall", "2.5")
  enter(tab, "Tree 1: Height", "6")
  enter(tab, "Tree 1: Spread", "4")
}

// Moves the pointer to a place on the example courtyard's floor, given in centimeters.
pub fn point_on_floor(tab: BrowserTab, x: Int, y: Int) {
  dot = Frame(courtyard.example()).on_floor(F64(x), F64(y))
  tab.point_at(css(".picture"), dot.x, dot.y)
}
