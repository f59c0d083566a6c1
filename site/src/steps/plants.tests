import test_tabs { BrowserTab, css, open_tab }
import ../helpers { add_bare_tree, add_evergreen, enter, open_plan, open_step }

with test_tabs

fn names(tab: BrowserTab) -> List<Text> { tab.texts(css(".plant h3")) }

// The hours at these six spots were worked out separately, from NOAA's position for the sun.
test "each card gives the place, the light and the water of the plant that's drawn" {
  tab = open_step("Plants")
  expect names(tab) == ["Lemon", "Poet's jasmine", "Clivia", "Olive", "Acanthus", "Grapevine"]
  expect tab.texts(css(".place")) == [
    "By the right wall, 3.7 m from the far wall and 1.2 m from the right wall",
    "On the right wall, 1.7 m from the near wall and 0.3 m from the right wall",
    "By the near wall, 0.3 m from the near wall and 0.9 m from the right wall",
    "In the far left corner, 1.5 m from the far wall and 1.5 m from the left wall",
    "By the near wall, 0.5 m from the near wall and 3 m from the right wall",
    "On the far wall, 0.3 m from the far wall and 2.7 m from the right wall",
  ]
  expect tab.texts(css(".gauge b")).chunks(2).map(pair => pair.join(", ")) == [
    "5.4 h, 8.0 to 8.8 h", "0.0 h, 5.5 to 6.1 h", "0.0 h, 0.0 to 0.3 h", "8.2 h, 9.7 to 9.8 h",
    "0.0 h, 0.3 to 3.0 h", "5.4 h, 6.4 to 6.7 h",
  ]

  // That's 50 + 18 + 3 + 20 + 10 + 30.
  expect tab.texts(css(".water-use p")) == ["131 L of your 150 L a week"]
  expect (tab.attribute(css(".water-use div span:nth-child(2)"), "style") else "").contains(
    "width: 12%"
  )

  drawn = [
    (780, 370, 120), (870, 630, 70), (810, 770, 30), (150, 150, 150), (600, 750, 50),
    (630, 30, 100),
  ]
  for index, (x, y, radius) in drawn {
    grown = ".grown:nth-of-type({index + 1})"
    expect tab.attribute(css(grown), "transform") == "translate({x} {y})"
    expect tab.attribute(css("{grown} .reach"), "r") == "{radius}"
    expect tab.attribute(css("{grown} > g"), "transform") == "scale({F64(radius) / 100.0})"
    expect (tab.attribute(css(".marker:nth-of-type({index + 7})"), "transform")
      else "").starts_with("translate({x} {y})")
  }

  expect tab.texts(css(".marker")) == tab.texts(css(".numeral"))
}

test "a card sets each season's sun against that season's need" {
  tab = open_step("Plants")
  expect tab.texts(css(".plant:first-child .gauge small"))
    == ["Takes 3 h or more", "Takes 6 h or more"]
  expect tab.texts(css(".plant:first-child footer small"))
    == ["Tree · 4 m high · 2.4 m across · 50 L a week"]

  // The gauge ends at 12 hours, so 8.0 is two thirds along, and 8.8 is 26.7% from the end.
  summer = ".plant:first-child .gauge:last-child"
  expect (tab.attribute(css("{summer} .gets"), "style") else "").contains(
    "left: 66.7%; right: 26.7%"
  )
  expect (tab.attribute(css("{summer} .range"), "style") else "").contains("left: 50%")
}

test "the cards of the plants that the olive shades name it" {
  tab = open_step("Plants")
  note = "These hours allow for the shade of the olive."
  expect List.filled_by(
    6,
    index => tab.texts(css(".plant:nth-child({index + 1}) .shade-note")).join(""),
  ) == [note, "", "", "", "", note]
}

// Of the jasmine's four days, this tree shades it only on 21 July.
test "a card names her tree if it takes sun on just one of the four days" {
  tab = open_step("Plants")
  before = (names(tab), tab.texts(css(".place")))
  tab.click("Walls")
  add_evergreen(tab, left: "2", far: "7", height: "5", spread: "1")
  tab.click("Plants")
  expect (names(tab), tab.texts(css(".place"))) == before
  expect names(tab)[1] == "Poet's jasmine"
  expect tab.texts(css(".plant:nth-child(2) .shade-note"))
    == ["These hours allow for the shade of your tree."]
  expect tab.texts(css(".plant:nth-child(2) .gauge b"))[1] == "5.4 to 6.1 h"
}

test "with two trees, a card gives them both the credit, and names them before the planned ones" {
  tab = open_step("Walls")
  add_evergreen(tab)
  add_bare_tree(tab)
  tab.click("Plants")
  expect names(tab)[4] == "Lady palm"
  expect tab.has_text(
    css(".plant:nth-child(5) .reason"),
    "Your trees keep the worst of the summer sun off it.",
  )
  expect tab.texts(css(".plant:nth-child(5) .shade-note"))
    == ["These hours allow for the shade of your tree A, your tree B, the lemon and the olive."]
}

// The floor under the clivia and the acanthus is dim too, but that's what they like.
test "the cards of the trees and climbers whose floor is too dim say to buy them tall" {
  tab = open_step("Plants")
  expect List.filled_by(
    6,
    index => tab.has_text(css(".plant:nth-child({index + 1})"), "Buy it tall."),
  ) == [true, true, false, true, false, true]
}

test "a planned tree casts a shadow in the picture while it has leaves, and only on this step" {
  tab = open_step("Plants")
  tab.click("Ask for Pomegranate")
  crowns = names(tab).count(name => Plant.all.any(it => it.label == name and it.form == :tree))
  expect crowns == 2 and tab.count(css(".floor-shade ellipse")) == 2
  tab.click("Winter")
  expect tab.count(css(".floor-shade ellipse")) == 1
  expect tab.count(css(".wall-far .crown-shade")) == 1
  tab.click("Walls")
  expect tab.count(css(".floor-shade ellipse")) == 0
}

test "each figure on a card shares a line with its unit, however narrow the page" {
  tab = open_step("Plants")
  figures = ".plant:nth-child(2) .figure"
  expect tab.texts(css(figures))
    == ["1.7 m", "0.3 m", "9 L", "1.7 m", "4 h", "1.8 m", "1.4 m", "18 L"]
  for width in 320..400 by 8 {
    tab.resize(width, 740)
    for nth in 1..=2 {
      for part in [
        ".plant:first-child .place",
        ".plant:nth-child(4) .place",
        ".plant:first-child footer",
      ] {
        expect tab.bounding_box(css("{part} .figure:nth-of-type({nth})")).height < 24.0
      }
    }
  }
}

test "the plan says which summer days it was checked on" {
  (city, days) = each(
    ("Marrakech", "on 21 June, 21 July and 21 August."),
    ("Cape Town", "on 21 December, 21 January and 21 February."),
  )
  tab = open_tab("/")
  tab.type("City", city)
  tab.click("Plants")
  expect tab.has_text(css(".lead"), days)
}

test "the liters on the cards add up to the total, which is within her limit" {
  limit = each(5, 33, 80, 1000)
  tab = open_step("Habits")
  enter(tab, "Liters a week", "{limit}")
  tab.click("Show what will grow")
  total = tab.texts(css(".plant footer small")).sum(text => {
    text.split_text(" · ").list().reversed()[0].cut(' ').0.to_int()
      else panic("no liters in {text}")
  })

  expect 0 < total <= limit
  expect tab.texts(css(".water-use p")) == ["{total} L of your {limit} L a week"]
}

test "a plant that she turns down is replaced, until she undoes that" {
  tab = open_step("Plants")
  before = names(tab)
  tab.click("Not this one: Lemon")
  expect names(tab).size == 6 and not names(tab).has("Lemon")
  tab.click("Undo")
  expect names(tab) == before
}

test "a higher wall takes away the plants that needed the winter sun" {
  tab = open_step("Plants")
  tab.click("Walls")
  enter(tab, "Near wall", "9")
  tab.click("Plants")
  expect names(tab).size > 0 and not names(tab).has("Lemon") and not names(tab).has("Olive")
}

test "with no water there are no plants, and the page says so" {
  tab = open_plan(0)
  expect names(tab).is_empty() and tab.count(css(".grown")) == 0
  expect tab.has_text(css(".panel"), "Nothing on the list suits these answers.")
  expect not tab.has_text(css(".panel"), "Each watering")
}

// Each card's plant and what it says to pour.
fn pours(tab: BrowserTab) -> List<Text> {
  amounts = tab.texts(css(".pour"))
  List.filled_by(amounts.size, index => "{names(tab)[index]}: {amounts[index]}")
}

fn amounts(tab: BrowserTab) -> Text { tab.texts(css(".pour .figure")).join(", ") }

fn each_watering(tab: BrowserTab) -> Text { tab.texts(css(".each-watering b")).join(" ") }

fn choose_watering(tab: BrowserTab, watering: Str) {
  tab.click("Habits")
  tab.click(watering)
  tab.click("Plants")
}

test "each card says what to pour, and a line adds them up, on the screen and in print" {
  tab = open_step("Plants")
  is_printing = each(false, true)
  tab.set_printing(is_printing)
  expect tab.is_visible("The whole sample list") != is_printing
  expect pours(tab) == [
    "Lemon: Give it 25 L twice a week",
    "Poet's jasmine: Give it 9 L twice a week",
    "Clivia: Give it 1.5 L twice a week",
    "Olive: Give it 10 L twice a week",
    "Acanthus: Give it 5 L twice a week",
    "Grapevine: Give it 15 L twice a week",
  ]
  expect tab.texts(css(".each-watering")) == [
    "Each watering takes 65.5 L in all. The amounts are for the hottest week, and cooler ones need less.",
  ]
  expect tab.is_visible(css(".each-watering")) and tab.is_visible("Give it 25 L twice a week")
}

test "the amounts follow how often she waters, and the weekly needs don't" {
  asked: [Str; 6] = ["Bitter orange", "Star jasmine", "Rosemary", "Night jasmine", "Clivia", "Aloe"]
  tab = open_plan(400, favorites: asked)
  expect names(tab).join(", ") == asked.join(", ")
  expect amounts(tab) == "30 L, 8 L, 2 L, 13 L, 1.5 L, 1 L"
  expect each_watering(tab) == "Each watering takes 55.5 L in all."

  choose_watering(tab, "Every day")
  expect amounts(tab) == "9 L, 2.5 L, 1 L, 4 L, 0.5 L, 0.5 L"
  expect pours(tab)[1] == "Star jasmine: Give it 2.5 L every day"
  expect each_watering(tab) == "Each watering takes 17.5 L in all."
  expect tab.has_text(css(".each-watering"), "you'll pour 122.5 L in that week")
  expect tab.texts(css(".water-use p")) == ["109 L of your 400 L a week"]
  needs = tab.texts(css(".entry span .figure"))
  expect needs[Int(Plant.bitter_orange)] == "60 L" and needs[Int(Plant.aloe)] == "2 L"
}

test "watered once a week, each plant gets its weekly need" {
  asked: [Str; 6] = ["Fig", "Star jasmine", "Myrtle", "Clivia", "Aloe", "Acanthus"]
  tab = open_plan(400, watering: "Once a week", favorites: asked)
  expect amounts(tab) == "45 L, 15 L, 10 L, 3 L, 2 L, 10 L"
  expect pours(tab)[3] == "Clivia: Give it 3 L once a week"
  expect each_watering(tab) == "Each watering takes 85 L in all."
}

test "a daily share is rounded up to the can's mark or the jug's" {
  (plant, amount) = each(("Lemon", "8 L"), ("Pomegranate", "4.5 L"))
  tab = open_plan(400, watering: "Every day", favorites: [plant])
  expect pours(tab)[0] == "{plant}: Give it {amount} every day"
}

test "her own trees get none of a watering" {
  tab = open_tab("/")
  add_evergreen(tab)
  add_bare_tree(tab)
  tab.click("Plants")
  expect each_watering(tab) == "Each watering takes 57.5 L in all."
}

// An aloe needs 2 L, but half a liter a day comes to 3.5 L.
test "she's never told to pour more than she can spare" {
  liters = each(3, 4)
  tab = open_plan(liters, watering: "Every day", favorites: ["Aloe"])
  expect pours(tab).join("") == if liters == 4 { "Aloe: Give it 0.5 L every day" } else { "" }
  expect tab.texts(css(".standing span"))[Int(Plant.aloe)]
    == if liters == 4 { "In your plan" } else { "Not enough water left" }
}
