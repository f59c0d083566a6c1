// What she's told when a figure is refused: first the lines under the boxes, and then the notices.
import test_tabs { BrowserTab, css, open_tab, wait }
import ./every_field { Field, one_of_everything }
import ./helpers {
  add_bare_tree, add_evergreen, enter, notices, open_phone, open_step, open_with, saved_in,
  tree_figures,
}

with test_tabs

// What the lines under the boxes say of their ranges.
fn lines(tab: BrowserTab) -> List<Text> { tab.texts(css(".amount [role=alert]")) }

test "a height that's out of range is refused, with the range" {
  tab = open_tab("/")
  enter(tab, "Far wall", each("0.49", "15.01", "-3", "600"))
  expect lines(tab) == ["Enter a number from 0.5 to 15."]
  expect tab.value("Far wall") == "6"
  enter(tab, "Far wall", "15")
  expect lines(tab).is_empty()
}

test "a line follows its range, and shows only while the figure that stood still does" {
  tab = open_tab("/")
  enter(tab, "Door 2: From left wall", "99")
  enter(tab, "Left to right", "8")
  expect lines(tab) == ["Enter a number from 0 to 6.4."]
  enter(tab, "Left to right", "4")
  expect lines(tab).is_empty()
  enter(tab, "Left to right", "9")
  expect lines(tab) == ["Enter a number from 0 to 7.4."] and notices(tab).is_empty()
}

test "a height that's blank or isn't a number changes nothing" {
  tab = open_tab("/")
  enter(tab, "Far wall", each("", "tall"))
  expect tab.texts(css(".wall-far .wall-label")) == ["Far wall · north · 6 m"]
}

fn tree_lines(tab: BrowserTab) -> List<Text> { tab.texts(css(".tree [role=alert]")) }

test "a change that would make a tree wider than it's high is refused, with the reason" {
  tab = open_tab("/")
  add_evergreen(tab)
  enter(tab, "Tree A: Spread", "6")
  expect tree_figures(tab) == "2.5, 2.5, 6, 6" and tree_lines(tab).is_empty()
  enter(tab, "Tree A: Spread", "6.1")
  expect tree_figures(tab) == "2.5, 2.5, 6, 6"
  expect tree_lines(tab)
    == ["A tree can't be wider than it's high, and this one would be 6.1 m across and 6 m high."]
  enter(tab, "Tree A: Spread", "4")
  expect tree_lines(tab).is_empty()
  enter(tab, "Tree A: Height", "3.9")
  expect tree_figures(tab) == "2.5, 2.5, 6, 4"
  expect tree_lines(tab)
    == ["A tree can't be wider than it's high, and this one would be 4 m across and 3.9 m high."]
}

test "a slider that's refused goes back" {
  tab = open_tab("/")
  add_evergreen(tab)
  tab.type("Tree A: Spread, slider", "700")
  expect tab.value("Tree A: Spread, slider") == "400" and tree_lines(tab).size == 1
}

test "a tree's line goes when she gives any answer about that tree, or leaves the step" {
  tab = open_tab("/")
  add_evergreen(tab)
  add_bare_tree(tab)
  tab.type("Tree A: Spread, slider", "700")
  enter(tab, "Tree B: Height", "5")
  expect tree_lines(tab).size == 1
  match each("trunk", "leaves", "step") {
    "trunk" => enter(tab, "Tree A: From far wall", "3")
    "leaves" => tab.click(css("[aria-label='Tree A: Leaves'] button", text: "Evergreen"))
    else => {
      tab.click("Sun")
      tab.click("Walls")
    }
  }

  expect tree_lines(tab).is_empty()
}

test "a figure that's out of range is refused, with the range" {
  (field, too_little, too_much, range) = each(
    ("From left wall", "0.29", "8.71", "0.3 to 8.7"),
    ("From far wall", "0.29", "7.71", "0.3 to 7.7"),
    ("Height", "1.99", "15.01", "2 to 15"),
    ("Spread", "0.99", "8.01", "1 to 8"),
  )
  tab = open_tab("/")
  add_evergreen(tab)
  enter(tab, "Tree A: {field}", each(too_little, too_much))
  expect tree_figures(tab) == "2.5, 2.5, 6, 4"
  expect tree_lines(tab) == ["Enter a number from {range}."]
}

test "OK takes the notice and leaves the line, and another step does the opposite" {
  tab = open_tab("/")
  enter(tab, "Far wall", "750")
  line: List<Text> = ["Enter a number from 0.5 to 15."]
  notice: List<Text> = ["That wasn't taken. Far wall takes 0.5 to 15 m, and is still 6 m."]
  expect lines(tab) == line and notices(tab) == notice
  if each(true, false) {
    tab.click("OK")
    expect lines(tab) == line and notices(tab).is_empty()
  } else {
    tab.click("Plants")
    tab.click("Walls")
    expect lines(tab).is_empty() and notices(tab) == notice
  }
}

test "a spread that's too wide gets a line if she slides it, and a notice too if she types it" {
  tab = open_tab("/")
  tab.click("Add a tree")
  line: List<Text> = [
    "A tree can't be wider than it's high, and this one would be 5 m across and 4 m high.",
  ]
  tab.type("Tree A: Spread, slider", "500")
  expect tree_lines(tab) == line and notices(tab).is_empty()
  enter(tab, "Tree A: Spread", "5")
  expect tree_lines(tab) == line and notices(tab) == [refusal_of(:tree_spread)]
  expect tab.value("Tree A: Spread") == "3"
}

test "a height that's refused as she leaves for the plan is reported there" {
  tab = open_tab("/")
  tab.type("Far wall", "750")
  tab.click("Plants")
  expect tab.is_visible("What will grow here")
  expect notices(tab) == ["That wasn't taken. Far wall takes 0.5 to 15 m, and is still 6 m."]
}

test "on a phone, a width that's refused as she taps on is reported at the next step" {
  tab = open_phone()
  tab.type("Left to right", "25")
  tab.tap("Check a shadow")
  expect tab.is_visible("Check it against a shadow")
  expect notices(tab) == ["That wasn't taken. Left to right takes 2 to 20 m, and is still 9 m."]
}

test "a height that's in range is taken as she leaves, and a blank one goes back quietly" {
  (typed, standing) = each(("7.5", "7.5"), ("", "6"))
  tab = open_tab("/")
  tab.type("Far wall", typed)
  tab.click("Plants")
  expect tab.texts(css(".wall-far .wall-label")) == ["Far wall · north · {standing} m"]
  expect notices(tab).is_empty()
}

test "a door's width that's refused as she removes the door above it is still reported" {
  tab = open_tab("/")
  tab.type("Door 2: Width", "160")
  tab.click("Remove door 1")
  expect notices(tab) == ["That wasn't taken. Door 2: Width takes 0.6 to 2 m, and is still 1.6 m."]
}

test "a notice outlasts a row that she removes, but not one that another tab removes" {
  (step, add, field, remove) = each(
    ("Walls", "Add a door", "Door 1: Width", "Remove door 1"),
    ("Walls", "Add a tree", "Tree A: From left wall", "Remove tree A"),
    ("Habits", "Add a seat", "Seat 1: From left wall", "Remove seat 1"),
  )
  is_here = each(true, false)
  (tab, other) = (open_step(step), open_step(step))
  for _ in 0..2 { tab.click(add) }
  enter(tab, field, "99")
  remover = if is_here { tab } else { other }
  remover.click(remove)
  expect notices(tab).size == if is_here { 1 } else { 0 }

  // The row that moved up has taken its place.
  tab.press_in("{field}, slider", "right")
  expect notices(tab).is_empty()
}

test "a notice goes once she gives a figure that's taken, even the one that stood" {
  tab = open_tab("/")
  enter(tab, "Far wall", "750")
  expect notices(tab).size == 1
  tab.type("Far wall", each("7.5", "6.0"))
  tab.click("Plants")
  expect notices(tab).is_empty()
}

fn refusal_of(field: Field) -> Text {
  "That wasn't taken. {field.label} takes {field.range}, and is still {field.figure}."
}

type Exit = enter_key | tab_key | click_beside | another_step | next_button

fn leave_by(tab: BrowserTab, exit: Exit) {
  match exit {
    :enter_key => tab.press("enter")
    :tab_key => tab.press("tab")
    :click_beside => tab.click(css("h1"))
    :another_step => tab.click("Shadow")
    :next_button => tab.click(css(".next"))
  }
}

test "however she leaves a figure that's refused, she's told which, its range and what stands" {
  set_time_limit(5m)
  exit = each(Exit.all)
  tab = open_with(one_of_everything())

  // The last two are in range, but would make the tree wider than it's high.
  entries = Field.all.flat_map(field => [(field, "-181"), (field, "1001")])
    + [(Field.tree_height, "2.9"), (Field.tree_spread, "4.1")]
  for (field, typed) in entries {
    tab.click(field.step)
    tab.type(field.label, typed)
    leave_by(tab, exit)
    expect notices(tab) == [refusal_of(field)]
    expect saved_in(tab) == one_of_everything()
    tab.click("Dismiss")
  }
}

test "a notice stays through other changes and steps, and goes when its own figure changes" {
  set_time_limit(5m)
  tab = open_with(one_of_everything())
  editor = if each(false, true) { open_tab("/") } else { tab }
  for field in Field.all {
    tab.click(field.step)
    enter(tab, field.label, "1001")
  }

  tab.click("Shadow")
  wait(10m)
  for index, field in Field.all {
    expect notices(tab) == Field.all[index..].reversed().map(it => refusal_of(it))
    editor.click(field.step)
    editor.press_in("{field.label}, slider", "right")
  }

  expect notices(tab).is_empty()
}

test "however she leaves a shadow that's too long, she's told until she gives one that isn't" {
  tab = open_tab("/")
  tab.click("Shadow")
  tab.type("Shadow of", "Near wall")
  tab.type("Reach in meters", "443")
  match each(Exit.all) {
    :another_step => tab.click("Walls")
    exit => leave_by(tab, exit)
  }

  expect notices(tab)
    == ["That wasn't taken. The near wall's shadow takes 0 to 8 m, and none was added."]
  tab.click("Shadow")
  enter(tab, "Reach in meters", "4.43")
  expect notices(tab).is_empty() and saved_in(tab).readings.size == 1
}
