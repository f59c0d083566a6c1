import json
import test_tabs { BrowserTab, css }
import ./every_field { Field, one_of_everything }
import ./helpers { open_phone, saved_in, swipe }

with test_tabs

const far_wall = "Far wall, slider"

test "a tap sets a slider" {
  tab = open_phone()
  tab.tap(far_wall)
  expect tab.value("Far wall") == "7.7"
}

test "a slider follows a finger that goes sideways, and the page doesn't scroll as it strays" {
  tab = open_phone()
  expect not swipe(tab, far_wall, [(40.0, 5.0), (120.0, -150.0)], across: each(0.1, 0.4))
  expect tab.value("Far wall") == "15"
}

test "the picture follows a slider before the finger or the mouse lets go" {
  tab = open_phone()
  if each(false, true) {
    tab.finger_down(far_wall, 50.0, 12.0)
    tab.finger_move(far_wall, 150.0, 12.0)
  } else {
    tab.point_at(far_wall, 50.0, 12.0)
    tab.pointer_down()
    tab.point_at(far_wall, 150.0, 12.0)
  }

  expect tab.texts(css(".wall-far .wall-label")) == ["Far wall · north · 15 m"]
}

test "after a scroll, a slider still takes a tap, a click, a key or a screen reader's change" {
  tab = open_phone()
  expect swipe(tab, far_wall, [(0.0, -80.0)])
  way = each("tap", "click", "key", "reader")
  match way {
    "tap" => tab.tap(far_wall)
    "click" => tab.click(far_wall)
    "key" => tab.press_in(far_wall, "right")
    else => tab.type(far_wall, "610")
  }

  expect tab.value("Far wall") == if way is "tap" | "click" { "7.7" } else { "6.1" }
}

test "a finger that rests on a slider while the page comes to a stop isn't a tap" {
  tab = open_phone()
  tab.finger_down(far_wall, 90.0, 12.0)
  tab.scroll_by(far_wall, 0.0, 5.0)
  tab.finger_up()
  expect tab.value("Far wall") == "6"
}

test "a scroll that starts on the time of day leaves that too" {
  tab = open_phone()
  expect swipe(tab, "Time of day", [(0.0, -80.0)])
  expect tab.texts(css(".sundial b")) == ["10:30"]
}

test "a swipe that starts on a slider scrolls the page, and leaves its figure" {
  (label, field, down, figure) = each(
    ("Walls", "Far wall", -150.0, "6"),
    ("Walls", "Bearing", 150.0, "15"),
    ("Habits", "Liters a week", -150.0, "150"),
  )
  tab = open_phone()
  tab.tap(label)
  expect swipe(tab, "{field}, slider", [(0.0, down)])
  expect tab.value(field) == figure
  tab.reload()
  expect tab.value(field) == figure
}

fn open_phone_at(step: Str) -> BrowserTab {
  tab = open_phone()
  tab.store(:local, "answers", json.encode(one_of_everything()))
  tab.tap(step)
  tab
}

test "a swipe that scrolls the page changes no answer, wherever it starts" {
  set_time_limit(5m)
  step = each("Walls", "Habits")
  tab = open_phone_at(step)
  sliders = Field.all.filter(field => field.step == step).map(field => "{field.label}, slider")
  others: List<Text> = if step == "Walls" {
    [css(".stage"), "City", "Far wall", "There's a fountain in the middle", "Remove door 1"]
  } else {
    ["No scent", "Liters a week", "Add a seat"]
  }

  for target in sliders + others {
    expect swipe(tab, target, [(0.0, -60.0)]) or swipe(tab, target, [(0.0, 60.0)])
    expect saved_in(tab) == one_of_everything()
  }
}

// The slider's thumb is about 0.4 of the way across.
test "a swipe from a slider changes no answer, however it slants or wobbles as it scrolls" {
  set_time_limit(5m)
  tab = open_phone_at("Walls")
  across = each(0.4, 0.7)
  paths: List<List<(F64, F64)>> = [
    [(0.0, 80.0)],
    [(-40.0, -80.0)],
    [(80.0, 80.0)],
    [(-80.0, -80.0)],
    [(9.0, 0.0), (9.0, 60.0)],
    [(0.0, -40.0), (-120.0, -40.0)],
  ]
  for path in paths {
    expect swipe(tab, "Far wall, slider", path, across: across)
    expect saved_in(tab) == one_of_everything()
  }
}
