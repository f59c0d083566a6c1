// The verdict on each shadow, and the corrections that she's offered.
import test_tabs { css, wait }
import ../helpers { enter, open_step }
import ./shadow_helpers {
  corrections, look_back_to, measure, measure_at, set_near_wall, status_of_plan, verdicts,
}

with test_tabs

test "a shadow that agrees stops agreeing when its wall is changed" {
  tab = open_step("Shadow", after: 3h)
  enter(tab, "Reach in meters", "2.4")
  expect verdicts(tab) == ["That agrees."]
  tab.click("Walls")
  enter(tab, "Near wall", "5")
  tab.click("Shadow")
  tab.reload()
  expect verdicts(tab) == ["That doesn't agree."]
  tab.click("Forget Near wall, 2.4 m")
  expect verdicts(tab).is_empty()
}

test "forgetting one shadow keeps the same wall's others" {
  tab = open_step("Shadow", after: 3h)
  measure(tab, "Near wall", "5")
  wait(1m)
  measure(tab, "Near wall", "2.3")
  tab.click("Forget Near wall, 2.3 m")
  expect verdicts(tab) == ["That doesn't agree."]
}

// A 10.5 m wall's shadow would reach 7.64 m of the 8. Any wall over 11 m would shade it all.
test "shade that goes right across the floor confirms no height" {
  tab = open_step("Shadow", after: 3h)
  set_near_wall(tab, "10.5")
  measure(tab, "Near wall", each("8", "7.95"))
  expect verdicts(tab) == ["That fits, but proves little,"]
  expect status_of_plan(tab) == "Not yet checked against a real shadow"
}

// A 15 m wall's shadow would reach 10.9 m.
test "an edge that's short of the opposite wall doesn't fit a shadow that would go far past it" {
  tab = open_step("Shadow", after: 3h)
  set_near_wall(tab, "15")
  measure(tab, "Near wall", "7.6")
  expect verdicts(tab) == ["That doesn't agree."]
  expect tab.is_visible("Make the near wall 10.45 m")
}

// The 5 cm shadow would fit the right wall at 8 m as well as at its 4.5.
test "a shadow under half a meter is too short to confirm anything" {
  (clock, meters) = each(("13:22", "0.05"), ("13:04", "0.49"))
  tab = open_step("Shadow")
  look_back_to(tab, "2026-02-28T{clock}")
  measure(tab, "Right wall", meters)
  expect verdicts(tab) == ["That fits, but it's too short to check anything."]
  expect status_of_plan(tab) == "Not yet checked against a real shadow"
}

test "a shadow of half a meter is long enough" {
  tab = open_step("Shadow")
  look_back_to(tab, "2026-02-28T13:04")
  measure(tab, "Right wall", "0.5")
  expect verdicts(tab) == ["That agrees."]
}

test "a short shadow can contradict her answers, but gets no correction" {
  tab = open_step("Shadow")
  look_back_to(tab, "2026-02-28T13:00")
  measure(tab, "Near wall", "0.3")
  expect tab.is_visible("That doesn't agree. By your answers, it would reach 2.62 m.")
  expect corrections(tab).is_empty()
  expect tab.has_text(css(".reading"), "too short to show which answer is wrong")
  expect status_of_plan(tab).starts_with("A shadow that you measured doesn't agree")
}

// Half of all bearings would put this wall in the sun.
test "a wall that casts no shadow gets no correction" {
  tab = open_step("Shadow", after: 3h)
  measure(tab, "Near wall", "0")
  expect verdicts(tab) == ["That doesn't agree."]
  expect corrections(tab).is_empty()
  expect tab.has_text(css(".reading"), "can't show which answer is wrong")
}

test "a shadow that disagrees says so if none was expected, or none with an edge on the floor" {
  (when, wall, meters, expected) = each(
    ("2026-12-21T12:30", "Far wall", "2", "that wall was in the sun and cast no shadow"),
    ("2026-12-21T08:30", "Right wall", "3", "its edge wouldn't be on the floor"),
  )
  tab = open_step("Shadow")
  measure_at(tab, when, wall, meters)
  expect tab.is_visible("That doesn't agree. By your answers, {expected}.")
}

test "if a height or a bearing would explain a shadow, she's offered both" {
  tab = open_step("Shadow")
  measure_at(tab, "2026-12-21T12:30", "Near wall", "3")
  expect verdicts(tab) == ["That doesn't agree."]
  expect tab.has_text(css(".reading"), "Either of these would explain it")
  expect corrections(tab) == ["Make the near wall 2.15 m", "Make the bearing 49°"]
}

test "if neither would, she's told so, and offered nothing" {
  tab = open_step("Shadow")
  measure_at(tab, "2026-06-21T12:35", "Near wall", "7")
  expect tab.is_visible("That doesn't agree. By your answers, it would reach 0.45 m.")
  expect tab.has_text(css(".reading"), "No one change explains it.")
  expect corrections(tab).is_empty()
}

test "a wrong height is corrected, and the correction can be undone" {
  tab = open_step("Shadow", after: 3h)
  measure(tab, "Near wall", "3.5")
  expect tab.is_visible("That doesn't agree. By your answers, it would reach 2.33 m.")
  tab.click("Make the near wall 4.8 m")
  expect verdicts(tab) == ["That agrees."]
  expect tab.texts(css(".wall-near .wall-label")) == ["Near wall · south · 4.8 m"]
  tab.click("Undo")
  expect tab.texts(css(".wall-near .wall-label")) == ["Near wall · south · 3.2 m"]
}

test "a wrong bearing is corrected for two shadows at once" {
  tab = open_step("Shadow", after: 3h)
  measure(tab, "Near wall", "1.48")
  tab.click("Make the bearing 40°")
  measure(tab, "Right wall", "3.25")
  expect verdicts(tab) == ["That agrees.", "That agrees."]
  tab.click("Undo")
  tab.click("Walls")
  expect tab.value("Bearing") == "15"
}

test "no correction is offered that another shadow rules out" {
  tab = open_step("Shadow", after: 3h)
  measure(tab, "Near wall", "1.48")
  expect tab.is_visible("Make the bearing 40°")
  measure(tab, "Right wall", "2.1")
  expect corrections(tab) == ["Make the near wall 2.05 m"]
}

test "no height is offered whose shadow's edge would miss the floor" {
  tab = open_step("Shadow")
  measure(tab, "Near wall", "3")
  expect verdicts(tab) == ["That doesn't agree."]
  expect corrections(tab) == ["Make the bearing 2°"]
}

test "a side wall's height is corrected too" {
  tab = open_step("Shadow")
  look_back_to(tab, "2026-02-28T15:00")
  measure(tab, "Left wall", "3")
  expect verdicts(tab) == ["That doesn't agree."]
  expect corrections(tab).has("Make the left wall 4.8 m")
}

test "a bearing in the last quarter of the compass is offered too" {
  tab = open_step("Shadow")
  tab.click("Walls")
  enter(tab, "Bearing", "285")
  tab.click("Shadow")
  look_back_to(tab, "2026-02-28T13:00")
  measure(tab, "Near wall", "1.48")
  expect verdicts(tab) == ["That doesn't agree."]
  expect corrections(tab).has("Make the bearing 310°")
}

// A 3.55 m wall would fit the second shadow best, but not the first. One of 3.45 m fits both.
test "a height is offered that's between what two shadows say" {
  tab = open_step("Shadow", after: 3h)
  measure(tab, "Near wall", "2.3")
  wait(1m)
  measure(tab, "Near wall", "2.6")
  expect verdicts(tab) == ["That doesn't agree.", "That agrees."]
  tab.click("Make the near wall 3.45 m")
  expect verdicts(tab) == ["That agrees.", "That agrees."]
}

// The best fit would be about 15.6 m, which is more than the page takes.
test "the highest wall is offered if it's close enough" {
  tab = open_step("Shadow")
  look_back_to(tab, "2026-06-21T12:35")
  measure(tab, "Near wall", "2.2")
  expect corrections(tab) == ["Make the near wall 15 m"]
}
