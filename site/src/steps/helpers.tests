import test_tabs { BrowserTab, css }
import ../picture/frame { Frame }
import ../rules/courtyard

pub fn enter(tab: BrowserTab, field: Str, text: Str) {
  tab.type(field, text)
  tab.press("enter")
}

// On the Walls step, adds a first tree at (2.5, 2.5), which is 6 m high and 4 m across.
pub fn add_evergreen(tab: BrowserTab) {
  tab.click("Add a tree")
  enter(tab, "Tree A: From left wall", "2.5")
  enter(tab, "Tree A: From far wall", "2.5")
  enter(tab, "Tree A: Height", "6")
  enter(tab, "Tree A: Spread", "4")
}

// After that, adds a second at (7.8, 1.5), which is 4 m high, 2 m across and bare in winter.
pub fn add_bare_tree(tab: BrowserTab) {
  tab.click("Add a tree")
  enter(tab, "Tree B: From left wall", "7.8")
  enter(tab, "Tree B: From far wall", "1.5")
  enter(tab, "Tree B: Height", "4")
  enter(tab, "Tree B: Spread", "2")
  tab.click(css("[aria-label='Tree B: Leaves'] button", text: "Bare in winter"))
}

// Moves the pointer to a place on the example courtyard's floor, given in centimeters.
pub fn point_on_floor(tab: BrowserTab, x: Int, y: Int) {
  dot = Frame(courtyard.example()).on_floor(F64(x), F64(y))
  tab.point_at(css(".picture"), dot.x, dot.y)
}
