import test_tabs { BrowserTab, css, open_tab }
import ./helpers { enter }

with test_tabs

fn open_step() -> BrowserTab {
  tab = open_tab("/")
  tab.click("Plants")
  tab
}

fn names(tab: BrowserTab) -> List<Text> { tab.texts(css(".plant h3")) }

// The hours at these six spots were worked out separately, from NOAA's position for the sun.
test "each card gives the place, the light and the water of the plant that's drawn" {
  tab = open_step()
  expect names(tab) == ["Lemon", "Star jasmine", "Clivia", "Acanthus", "Pomegranate", "Myrtle"]
  expect tab.texts(css(".place")) == [
    "In the open, 1.9 m from the far wall and 2.7 m from the left wall",
    "On the right wall, 2.5 m from the near wall and 0.3 m from the right wall",
    "By the near wall, 0.3 m from the near wall and 0.9 m from the right wall",
    "By the near wall, 0.5 m from the near wall and 3 m from the right wall",
    "By the near wall, 1.7 m from the near wall and 3.9 m from the left wall",
    "By the right wall, 1.3 m from the far wall and 0.6 m from the right wall",
  ]
  expect tab.texts(css(".gauge b")).chunks(2).map(pair => pair.join(", ")) == [
    "4.3 h, 6.0 to 6.4 h", "0.0 h, 4.5 to 5.1 h", "0.0 h, 0.0 to 0.3 h", "0.0 h, 0.3 to 3.0 h",
    "0.0 h, 6.6 to 7.2 h", "2.0 h, 4.8 to 5.3 h",
  ]

  // That's 50 + 15 + 3 + 10 + 30 + 10.
  expect tab.texts(css(".water-use p")) == ["118 L of your 150 L a week"]
  expect (tab.attribute(css(".water-use div span:nth-child(2)"), "style") else "").contains(
    "width: 10%"
  )

  drawn = [
    (270, 190, 120), (870, 550, 70), (810, 770, 30), (600, 750, 50), (390, 630, 120),
    (840, 130, 60),
  ]
  for index, (x, y, radius) in drawn {
    grown = ".grown:nth-of-type({index + 1})"
    expect tab.attribute(css(grown), "transform") == "translate({x} {y})"
    expect tab.attribute(css("{grown} .reach"), "r") == "{radius}"
    expect tab.attribute(css("{grown} > g"), "transform") == "scale({F64(radius) / 100.0})"
    expect (tab.attribute(css(".marker:nth-of-type({index + 7})"), "transform")
      else "").starts_with("translate({x} {y})")
  }

  expect tab.texts(css(".marker")) == tab.texts(css(".numeral"))
}

test "a card sets each season's sun against that season's need" {
  tab = open_step()
  expect tab.texts(css(".plant:first-child .gauge small"))
    == ["Takes 3 h or more", "Takes 6 h or more"]
  expect tab.texts(css(".plant:first-child footer small")) == ["Tree · 2.4 m across · 50 L a week"]

  // The gauge ends at 12 hours, so 6.0 is half way along, and 6.4 is 46.7% from the end.
  summer = ".plant:first-child .gauge:last-child"
  expect (tab.attribute(css("{summer} .gets"), "style") else "").contains("left: 50%; right: 46.7%")
  expect (tab.attribute(css("{summer} .range"), "style") else "").contains("left: 50%")
}

test "the plan says which summer days it was checked on" {
  (city, days) = each(
    ("Marrakech", "on 21 June, 21 July and 21 August."),
    ("Cape Town", "on 21 December, 21 January and 21 February."),
  )
  tab = open_tab("/")
  tab.type("City", city)
  tab.click("Plants")
  expect tab.has_text(css(".lead"), days)
}

test "the liters on the cards add up to the total, which is within her limit" {
  limit = each(5, 33, 80, 1000)
  tab = open_tab("/")
  tab.click("Habits")
  enter(tab, "Liters a week", "{limit}")
  tab.click("Show what will grow")
  total = tab.texts(css(".plant footer small")).sum(text => {
    text.split_text(" · ").list()[2].cut(' ').0.to_int() else panic("no liters in {text}")
  })

  expect 0 < total <= limit
  expect tab.texts(css(".water-use p")) == ["{total} L of your {limit} L a week"]
}

test "a plant that she turns down is replaced, until she undoes that" {
  tab = open_step()
  before = names(tab)
  tab.click("Not this one: Lemon")
  expect names(tab).size == 6 and not names(tab).has("Lemon")
  tab.click("Undo")
  expect names(tab) == before
}

test "a higher wall takes away the plants that needed the winter sun" {
  tab = open_step()
  tab.click("Walls")
  enter(tab, "Near wall", "9")
  tab.click("Plants")
  expect names(tab).size > 0 and not names(tab).has("Lemon") and not names(tab).has("Olive")
}

test "with no water there are no plants, and the page says so" {
  tab = open_tab("/")
  tab.click("Habits")
  enter(tab, "Liters a week", "0")
  tab.click("Plants")
  expect names(tab).is_empty() and tab.count(css(".grown")) == 0
  expect tab.has_text(css(".panel"), "Nothing on the list suits these answers.")
}
