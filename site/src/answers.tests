// What's saved: through a reload, between tabs, from an older page, and when she removes some of
// it.
import test_tabs { css, open_blank_tab, open_tab }
import ./helpers { add_evergreen, enter, open_with, saved_in, tree_figures }
import ./rules/plants { Plant }

with test_tabs

test "two tabs share the answers, and each keeps its own step" {
  (first, second) = (open_tab("/"), open_tab("/"))
  second.click("Habits")
  first.type("Far wall, slider", "900")
  second.click("No scent")
  first.type("Left wall, slider", "300")
  second.reload()
  expect second.texts(css(".wall-far .wall-label")) == ["Far wall · north · 9 m"]
  expect second.attribute("No scent", "aria-pressed") == "true"
  expect first.is_visible("Describe your courtyard")
}

test "saved answers that break the limits give way to the example" {
  tab = open_tab("/")
  enter(tab, "Left to right", "7")
  stored = tab.stored(:local, "answers") else panic("nothing was saved")
  tab.store(:local, "answers", stored.replace(`"width":700`, `"width":0`))
  tab.reload()
  expect tab.value("Left to right") == "9"
}

// The page wrote this before it knew of trees.
const saved_without_trees =
  `{"yard":{"location":{"latitude":3163,"longitude":-799},"bearing":15,"width":900,`
    + `"depth":800,"heights":{"far":700,"right":450,"near":320,"left":400},"doors":[{"wall":"near",`
    + `"offset":160,"width":110},{"wall":"far","offset":370,"width":160}],"seats":[{"x":700,"y":600}],`
    + `"has_fountain":true},"readings":[{"at":"2026-02-28T13:00:00.000Z","wall":"near","reach":262}],`
    + `"wishes":{"scent":"wanted","fruit":"wanted","liters":150,"watering":"twice_weekly",`
    + `"sitting":"evening","favorites":["lavender"],"declined":[]}}`

test "answers from before there were trees still open, and a new tree lasts until she starts over" {
  tab = open_blank_tab()
  tab.store(:local, "answers", saved_without_trees)
  tab.visit("/")
  expect tab.value("Far wall") == "7" and tab.count(css(".tree")) == 0
  add_evergreen(tab)
  tab.reload()
  expect tree_figures(tab) == "2.5, 2.5, 6, 4"
  tab.click("Shadow")
  expect tab.texts(css(".reading b")) == ["Near wall, 2.62 m", "That agrees."]
  tab.click("Plants")
  expect tab.attribute("Ask for Lavender", "aria-pressed") == "true"
  tab.click("Start over")
  tab.click("Erase my answers")
  expect tab.value("Far wall") == "6" and tab.count(css(".tree")) == 0
}

test "starting over asks first, and then brings back the example" {
  tab = open_tab("/")
  tab.type("Far wall, slider", "900")
  tab.click("Habits")
  tab.click("Start over")
  tab.press("escape")
  expect tab.texts(css(".wall-far .wall-label")) == ["Far wall · north · 9 m"]
  tab.click("Start over")
  tab.click("Erase my answers")
  expect tab.value("Far wall") == "6"
}

fn rows_saved(answers: Answers) -> Int {
  answers.yard.doors.size
    + answers.yard.seats.size
    + answers.yard.trees.size
    + answers.readings.size
    + (Plant.all.size - answers.wishes.declined.size)
}

test "a double click takes one row from any list" {
  (step, row) = each(
    ("Walls", ".item:not(.tree)"),
    ("Walls", ".tree"),
    ("Shadow", ".reading"),
    ("Habits", ".item"),
    ("Plants", ".plant"),
  )
  var full = example()
  for minutes in 0..3 {
    full.yard.add_door()
    full.yard.add_seat()
    full.yard.add_tree()
    full.readings.push(Reading { at: Clock.now() - 1m * minutes, wall: :near, reach: 140 })
  }

  tab = open_with(full)
  tab.click(step)
  tab.double_click(css("{row}:nth-child({each(1, 2)} of {row}) button:not([aria-pressed])"))
  expect rows_saved(saved_in(tab)) == rows_saved(full) - 1
}
