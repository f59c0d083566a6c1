import test_tabs { BrowserTab, css, open_tab }
import ../helpers { add_bare_tree, add_evergreen, enter, tree_figures }

with test_tabs

fn open_with_evergreen() -> BrowserTab {
  tab = open_tab("/")
  add_evergreen(tab)
  tab
}

test "a trunk may stand in a doorway" {
  tab = open_with_evergreen()
  enter(tab, "Tree A: From left wall", "4.5")
  enter(tab, "Tree A: From far wall", "0.3")
  expect tree_figures(tab) == "4.5, 0.3, 6, 4"
}

test "a tree slides when the floor shrinks, and slides back, even if it was resized meanwhile" {
  tab = open_with_evergreen()
  enter(tab, "Tree A: From left wall", "8")
  enter(tab, "Tree A: From far wall", "7")
  enter(tab, "Left to right", "6")
  expect tree_figures(tab) == "5.7, 7, 6, 4"
  enter(tab, "Tree A: Height", "5")
  tab.click("Bare in winter")
  enter(tab, "Left to right", "9")
  expect tree_figures(tab) == "8, 7, 5, 4"
}

test "there can be three trees, and changing or removing one leaves the others" {
  tab = open_with_evergreen()
  tab.click("Add a tree")
  tab.click("Add a tree")
  expect tab.is_disabled("Add a tree")
  enter(tab, "Tree C: Height", "9")
  expect ["A", "B", "C"].map(letter => tree_figures(tab, letter))
    == ["2.5, 2.5, 6, 4", "6.7, 2, 4, 3", "2.2, 6, 9, 3"]
  tab.click("Remove tree B")
  expect ["A", "B"].map(letter => tree_figures(tab, letter)) == ["2.5, 2.5, 6, 4", "2.2, 6, 9, 3"]
  expect not tab.is_disabled("Add a tree")
}

test "her trees have the same letters in the form, in every picture and on the cards" {
  tab = open_with_evergreen()
  add_bare_tree(tab)
  expect tab.texts(css(".tree b")) == ["Tree A", "Tree B"]
  for step in ["Walls", "Shadow", "Sun", "Habits", "Plants"] {
    tab.click(step)
    expect tab.texts(css(".own-tree")) == ["A", "B"]
    expect tab.texts(css(".own-tree[transform='translate(780 150)']")) == ["B"]
  }

  expect tab.texts(css(".plant:first-child h3")) == ["Lemon"]
  expect tab.has_text(css(".plant:first-child .shade-note"), "your tree A")

  tab.click("Walls")
  tab.click("Remove tree A")
  expect tab.texts(css(".tree b")) == ["Tree A"] and tree_figures(tab) == "7.8, 1.5, 4, 2"
  expect tab.texts(css(".own-tree")) == ["A"]
}

test "two tabs can't add a fourth tree between them" {
  (tab, other) = (open_with_evergreen(), open_tab("/"))
  other.click("Add a tree")
  tab.click("Add a tree")
  expect other.is_disabled("Add a tree") and other.count(css(".tree")) == 3
}
