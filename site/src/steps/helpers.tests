import test_tabs { BrowserTab, css }
import ../picture/frame { Frame }
import ../rules/courtyard

pub fn enter(tab: BrowserTab, field: Str, text: Str) {
  tab.type(field, text)
  tab.press("enter")
}

// Moves the pointer to a place on the example courtyard's floor, given in centimeters.
pub fn point_on_floor(tab: BrowserTab, x: Int, y: Int) {
  dot = Frame(courtyard.example()).on_floor(F64(x), F64(y))
  tab.point_at(css(".picture"), dot.x, dot.y)
}
