import test_tabs { BrowserTab, css }
import ../helpers { enter, open_plan, open_step }

with test_tabs

// The list has a row for each plant, in the order of the sample list.
fn standing(tab: BrowserTab, plant: Plant) -> Text { tab.texts(css(".standing span"))[Int(plant)] }

test "the list says why each plant is in or out" {
  tab = open_step("Plants")
  expect tab.count(css(".standing")) == Plant.all.size
  expect standing(tab, :lemon) == "In your plan"
  expect tab.texts(css(".entry small")).chunks(2).list()[Int(Plant.banana)].join(". ")
    == "Winter sun: 2 h or more. Summer sun: 4 to 8 h"

  // 19 L are left, and she waters twice a week.
  expect standing(tab, :rosemary) == "Would fit too"
  expect standing(tab, :mint) == "Needs watering more often"
  expect standing(tab, :loquat) == "Not enough water left"
  expect standing(tab, :lady_palm) == "No room in its light"

  tab.click("Walls")
  enter(tab, "Near wall", "9")
  tab.click("Plants")
  expect standing(tab, :rosemary) == "No spot has its light"
}

test "the list says when only shade keeps a plant out, and whose" {
  tab = open_step("Plants")
  expect standing(tab, :lavender) == "Planned trees would shade it too much"

  tab.click("Ask for Lavender")
  tab.click("Ask for Lemon")
  tab.click("Ask for Pomegranate")
  tab.click("Ask for Olive")
  expect standing(tab, :olive) == "It would shade another plant too much"
  expect tab.texts(css(".unmet")) == ["Olive was left out: it would shade another plant too much."]

  tab.click("Ask for Lavender")
  expect standing(tab, :olive) == "In your plan"
}

// These four can wait 1, 2, 4 and 7 days for water.
test "each answer about watering rules out just the plants that would dry out" {
  (answer, expected) = each(
    ("Every day", [false, false, false, false]),
    ("Twice a week", [true, true, false, false]),
    ("Once a week", [true, true, true, false]),
  )
  tab = open_step("Habits")
  tab.click(answer)
  tab.click("Plants")
  expect [Plant.mint, :fern, :lemon, :clivia].map(
    plant => standing(tab, plant) == "Needs watering more often"
  ) == expected
}

test "a heart brings a plant in, and a second press takes that back" {
  tab = open_step("Plants")
  before = tab.texts(css(".plant h3"))
  tab.click("Ask for Lavender")
  expect tab.texts(css(".plant:first-child h3")) == ["Lavender"]
  expect tab.has_text(css(".plant:first-child"), "You asked for it.")
  tab.click("Ask for Lavender")
  expect tab.texts(css(".plant h3")) == before
}

test "a heart doesn't bend the rules, and she's told why" {
  tab = open_plan(15)
  tab.click("Ask for Lemon")
  expect tab.texts(css(".unmet")) == [
    "Lemon was left out: not enough water left.",
    "There's no fruit in this plan. The list below says why.",
  ]
}

test "an empty plan has one notice, and leaves a favorite's reason to the list" {
  tab = open_plan(0, favorites: ["Lemon"])
  expect tab.texts(css(".unmet"))
    == ["Nothing on the list suits these answers. The list below says why, plant by plant."]
  expect standing(tab, :lemon) == "Not enough water left"
}

fn shrink_to_6_by_6(tab: BrowserTab) {
  tab.click("Walls")
  enter(tab, "Left to right", "6")
  enter(tab, "Near to far", "6")
  tab.click("Plants")
}

// The lemon needs 50 L. The room that it would have had goes to the adviser's olive.
test "a favorite that's short of water isn't said to lack the room that was given away later" {
  tab = open_plan(40)
  shrink_to_6_by_6(tab)
  tab.click("Ask for Lemon")
  expect tab.texts(css(".unmet")) == ["Lemon was left out: not enough water left."]
  expect standing(tab, :lemon) == "Not enough water left"
  expect tab.texts(css(".plant h3")) == ["Olive", "Star jasmine", "Clivia"]
  tab.click("Ask for Lemon")
  expect standing(tab, :lemon) == "No room in its light"
}

test "a favorite does lack the room that an earlier favorite took" {
  tab = open_plan(400)
  shrink_to_6_by_6(tab)
  tab.click("Ask for Olive")
  tab.click("Ask for Lemon")
  expect tab.texts(css(".unmet")) == ["Lemon was left out: no room in its light."]
  expect standing(tab, :lemon) == "No room in its light"
}

// The two need 23 L.
test "a favorite is short of water only if the earlier favorites left too little" {
  (liters, reason) =
    each((40, "planned trees would shade it too much"), (22, "not enough water left"))
  tab = open_plan(liters)
  tab.click("Ask for Olive")
  tab.click("Ask for Lavender")
  expect tab.texts(css(".unmet"))[0] == "Lavender was left out: {reason}."
  expect standing(tab, :lavender).lower_ascii() == reason
}

// Two liters only water an aloe, which has neither.
test "she's told when the plan has none of the scent or fruit that she wanted" {
  tab = open_step("Habits")
  enter(tab, "Liters a week", "2")
  tab.click("Either way")
  tab.click("Plants")
  expect tab.texts(css(".unmet")) == ["There's no scent in this plan. The list below says why."]
}

// The olive takes 20 L, and is the least thirsty fruit. The pomegranate would take all of 30 L.
test "scarce water goes to fruit and scent together, or else to fruit, or else to scent" {
  (liters, has_olive, missing) = each((30, true, ""), (20, true, "scent"), (19, false, "fruit"))
  tab = open_plan(liters)
  names = tab.texts(css(".plant h3"))
  expect names.has("Olive") == has_olive
  expect (names == ["Olive"]) == (missing == "scent")
  expect tab.texts(css(".unmet")).join(" ")
    == if missing.is_empty() {
      ""
    } else {
      "There's no {missing} in this plan. The list below says why."
    }
}

test "a plant that was turned down can be allowed again after Undo has gone" {
  tab = open_step("Plants")
  tab.click("Not this one: Lemon")
  tab.reload()
  expect standing(tab, :lemon) == "You turned it down"
  tab.click("Allow Lemon again")
  expect standing(tab, :lemon) == "In your plan"
}
