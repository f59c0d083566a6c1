import test_tabs { BrowserTab, css, open_blank_tab }
import ../picture/frame { Frame }
import ../rules/courtyard

pub fn enter(tab: BrowserTab, field: Str, text: Str) {
  tab.type(field, text)
  tab.press("enter")
}

// On the Walls step, adds a first tree at (2.5, 2.5), which is 6 m high and 4 m across.
pub fn add_evergreen(tab: BrowserTab) {
  tab.click("Add a tree")
  enter(tab, "Tree A: From left wall", "2.5")
  enter(tab, "Tree A: From far wall", "2.5")
  enter(tab, "Tree A: Height", "6")
  enter(tab, "Tree A: Spread", "4")
}

// After that, adds a second at (7.8, 1.5), which is 4 m high, 2 m across and bare in winter.
pub fn add_bare_tree(tab: BrowserTab) {
  tab.click("Add a tree")
  enter(tab, "Tree B: From left wall", "7.8")
  enter(tab, "Tree B: From far wall", "1.5")
  enter(tab, "Tree B: Height", "4")
  enter(tab, "Tree B: Spread", "2")
  tab.click(css("[aria-label='Tree B: Leaves'] button", text: "Bare in winter"))
}

// Moves the pointer to a place on the example courtyard's floor, given in centimeters.
pub fn point_on_floor(tab: BrowserTab, x: Int, y: Int) {
  dot = Frame(courtyard.example()).on_floor(F64(x), F64(y))
  tab.point_at(css(".picture"), dot.x, dot.y)
}

pub fn open_phone() -> BrowserTab {
  tab = open_blank_tab()
  tab.add_touch_screen()
  tab.resize(390, 800)
  tab.visit("/")
  tab
}

// Brings the target to the middle of the phone, puts a finger this share of the way across it, and
// moves through `path`, which is in pixels from there. Returns whether the page scrolled.
pub fn swipe(tab: BrowserTab, target: Str, path: [(F64, F64)], across: F64 = 0.5) -> Bool {
  tab.hover(target)
  tab.scroll_by(target, 0.0, tab.bounding_box(target).y - 400.0)
  start = tab.bounding_box(target)
  (x, y) = (start.width * across, start.height / 2.0)
  tab.finger_down(target, x, y)
  for (right, down) in path {
    tab.finger_move(target, x + right, y + down + start.y - tab.bounding_box(target).y)
  }

  tab.finger_up()
  tab.bounding_box(target).y != start.y
}

// What the toasts say, without their buttons.
pub fn notices(tab: BrowserTab) -> List<Text> { tab.texts(css(".toast > span")) }
