// Undo, which she's offered after a correction and after "Not this one".
import test_tabs { BrowserTab, css, open_tab }
import ./answers { Answers }
import ./helpers { open_plan, open_step, open_with, saved_in }
import ./rules/courtyard { Courtyard }
import ./rules/samples { utc }
import ./rules/shadow_check { Reading }
import ./rules/wishes { Wishes }
import ./steps/shadow_helpers { measure, set_near_wall }

with test_tabs

test "undoing a correction leaves a height that she has typed since" {
  tab = open_step("Shadow", after: 3h)
  measure(tab, "Near wall", "3.5")
  tab.click("Make the near wall 4.8 m")
  set_near_wall(tab, "4.75")
  tab.click("Undo")
  expect tab.texts(css(".wall-near .wall-label")) == ["Near wall · south · 4.75 m"]
}

// There's water for only one of the two, so their order decides which.
test "undoing \"Not this one\" gives a favorite back its turn" {
  tab = open_plan(60)
  tab.click("Ask for Lemon")
  tab.click("Ask for Olive")
  before = tab.texts(css(".plant h3"))
  expect before.has("Lemon") and not before.has("Olive")
  tab.click("Not this one: Lemon")
  tab.click("Undo")
  expect tab.texts(css(".plant h3")) == before
}

test "undoing \"Not this one\" leaves a heart that she has given since" {
  tab = open_step("Plants")
  tab.click("Not this one: Lemon")
  tab.click("Allow Lemon again")
  tab.click("Ask for Lemon")
  tab.click("Undo")
  expect tab.attribute("Ask for Lemon", "aria-pressed") == "true"
}

// The answers that an Undo can reverse.
type Answer = near_wall | bearing | lemon

fn change_with_undo(tab: BrowserTab, answer: Answer) {
  tab.click(if answer == :lemon { "Plants" } else { "Shadow" })
  tab.click(match answer {
    :near_wall => "Make the near wall 2.05 m"
    :bearing => "Make the bearing 43°"
    :lemon => "Not this one: Lemon"
  })
}

fn change_by_hand(tab: BrowserTab, answer: Answer) {
  tab.click(if answer == :lemon { "Plants" } else { "Walls" })
  match answer {
    :near_wall => tab.type("Near wall, slider", "250")
    :bearing => tab.type("Bearing, slider", "30")
    :lemon => {
      is_declined = saved_in(tab).wishes.declined.has(:lemon)
      tab.click(if is_declined { "Allow Lemon again" } else { "Ask for Lemon" })
    }
  }
}

// Each answer differs from the example's, and the shadow disagrees with them.
fn open_with_a_shadow() -> BrowserTab {
  noon = utc("2027-03-01T12:00:00")
  open_with(Answers {
    yard: Courtyard { ..courtyard.example().with_height(:near, 350), bearing: 14 },
    readings: [Reading { at: noon, wall: :near, reach: 150 }],
    wishes: Wishes { favorites: [:lemon] },
  })
}

test "Undo reverses its own answer, and none that she has changed since, in any tab" {
  (undone, changed) = (each(Answer.all), each(Answer.all))
  tab = open_with_a_shadow()
  other = if each(false, true) { open_tab("/") } else { tab }
  first = saved_in(tab)
  change_with_undo(tab, undone)
  change_by_hand(other, changed)
  var expected = saved_in(other)
  if undone != changed {
    match undone {
      :near_wall => expected.yard.heights.near = first.yard.heights.near
      :bearing => expected.yard.bearing = first.yard.bearing
      :lemon => expected.wishes = first.wishes
    }
  }

  tab.click("Undo")
  expect saved_in(tab) == expected
  expect tab.is_visible("You've changed that since, so it wasn't undone.") == (undone == changed)
}

test "Undo brings nothing back after she has started over" {
  tab = open_with_a_shadow()
  change_with_undo(tab, each(Answer.all))
  tab.click("Start over")
  tab.click("Erase my answers")
  tab.click("Undo")
  expect saved_in(tab) == Answers { yard: courtyard.example() }
}
