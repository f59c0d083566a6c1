import test_tabs { css }
import ./helpers { open_phone, swipe }

with test_tabs

const far_wall = "Far wall, slider"

test "a tap sets a slider" {
  tab = open_phone()
  tab.tap(far_wall)
  expect tab.value("Far wall") == "7.7"
}

test "a slider follows a finger that goes sideways, and the page doesn't scroll as it strays" {
  tab = open_phone()
  expect not swipe(tab, far_wall, [(40.0, 5.0), (120.0, -150.0)], across: each(0.1, 0.4))
  expect tab.value("Far wall") == "15"
}

test "the picture follows a slider before the finger or the mouse lets go" {
  tab = open_phone()
  if each(false, true) {
    tab.finger_down(far_wall, 50.0, 12.0)
    tab.finger_move(far_wall, 150.0, 12.0)
  } else {
    tab.point_at(far_wall, 50.0, 12.0)
    tab.pointer_down()
    tab.point_at(far_wall, 150.0, 12.0)
  }

  expect tab.texts(css(".wall-far .wall-label")) == ["Far wall · north · 15 m"]
}

test "after a scroll, a slider still takes a tap, a click, a key or a screen reader's change" {
  tab = open_phone()
  expect swipe(tab, far_wall, [(0.0, -80.0)])
  way = each("tap", "click", "key", "reader")
  match way {
    "tap" => tab.tap(far_wall)
    "click" => tab.click(far_wall)
    "key" => tab.press_in(far_wall, "right")
    else => tab.type(far_wall, "610")
  }

  expect tab.value("Far wall") == if way is "tap" | "click" { "7.7" } else { "6.1" }
}

test "a finger that rests on a slider while the page comes to a stop isn't a tap" {
  tab = open_phone()
  tab.finger_down(far_wall, 90.0, 12.0)
  tab.scroll_by(far_wall, 0.0, 5.0)
  tab.finger_up()
  expect tab.value("Far wall") == "6"
}

test "a scroll that starts on the time of day leaves that too" {
  tab = open_phone()
  expect swipe(tab, "Time of day", [(0.0, -80.0)])
  expect tab.texts(css(".sundial b")) == ["10:30"]
}
