// The ways to open the page, and the steps that several files of tests take on it.
import json
import test_tabs { BrowserTab, css, open_blank_tab, wait }
import ./answers { Answers }
import ./picture/frame { Frame }
import ./rules/courtyard

// Opens the example on a device that's on UTC, and goes to a step once `after` has passed.
pub fn open_step(step: Str, after: Duration = 0s) -> BrowserTab {
  tab = open_blank_tab()
  tab.set_time_zone("UTC")
  tab.visit("/")
  wait(after)
  tab.click(step)
  tab
}

// Opens the example's plan, after she has given these answers and hearts.
pub fn open_plan(liters: Int, watering: Str = "Twice a week", favorites: [Str] = []) -> BrowserTab {
  tab = open_step("Habits")
  enter(tab, "Liters a week", "{liters}")
  tab.click(watering)
  tab.click("Plants")
  for plant in favorites { tab.click("Ask for {plant}") }
  tab
}

pub fn open_with(answers: Answers) -> BrowserTab {
  tab = open_blank_tab()
  tab.store(:local, "answers", json.encode(answers))
  tab.visit("/")
  tab
}

pub fn open_phone() -> BrowserTab {
  tab = open_blank_tab()
  tab.add_touch_screen()
  tab.resize(390, 800)
  tab.visit("/")
  tab
}

pub fn saved_in(tab: BrowserTab) -> Answers {
  json.decode<Answers>(tab.stored(:local, "answers") else panic("nothing was saved"))
}

pub fn enter(tab: BrowserTab, field: Str, text: Str) {
  tab.type(field, text)
  tab.press("enter")
}

// On the Walls step, adds a first tree. Its figures are in meters.
pub fn add_evergreen(
  tab: BrowserTab,
  left: Str = "2.5",
  far: Str = "2.5",
  height: Str = "6",
  spread: Str = "4",
) {
  tab.click("Add a tree")
  enter(tab, "Tree A: From left wall", left)
  enter(tab, "Tree A: From far wall", far)
  enter(tab, "Tree A: Height", height)
  enter(tab, "Tree A: Spread", spread)
}

// After that, adds a second at (7.8, 1.5), which is 4 m high, 2 m across and bare in winter.
pub fn add_bare_tree(tab: BrowserTab) {
  tab.click("Add a tree")
  enter(tab, "Tree B: From left wall", "7.8")
  enter(tab, "Tree B: From far wall", "1.5")
  enter(tab, "Tree B: Height", "4")
  enter(tab, "Tree B: Spread", "2")
  tab.click(css("[aria-label='Tree B: Leaves'] button", text: "Bare in winter"))
}

// A tree's distances from the left and far walls, its height and its spread.
pub fn tree_figures(tab: BrowserTab, letter: Str = "A") -> Text {
  ["From left wall", "From far wall", "Height", "Spread"]
    .map(field => tab.value("Tree {letter}: {field}"))
    .join(", ")
}

// Moves the pointer to a place on the example courtyard's floor, given in centimeters.
pub fn point_on_floor(tab: BrowserTab, x: Int, y: Int) {
  dot = Frame(courtyard.example()).on_floor(F64(x), F64(y))
  tab.point_at(css(".picture"), dot.x, dot.y)
}

// Brings the target to the middle of the phone, puts a finger this share of the way across it, and
// moves through `path`, which is in pixels from there. Returns whether the page scrolled.
pub fn swipe(tab: BrowserTab, target: Str, path: [(F64, F64)], across: F64 = 0.5) -> Bool {
  tab.hover(target)
  tab.scroll_by(target, 0.0, tab.bounding_box(target).y - 400.0)
  start = tab.bounding_box(target)
  (x, y) = (start.width * across, start.height / 2.0)
  tab.finger_down(target, x, y)
  for (right, down) in path {
    tab.finger_move(target, x + right, y + down + start.y - tab.bounding_box(target).y)
  }

  tab.finger_up()
  tab.bounding_box(target).y != start.y
}

// What the toasts say, without their buttons.
pub fn notices(tab: BrowserTab) -> List<Text> { tab.texts(css(".toast > span")) }
