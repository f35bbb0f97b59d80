import json
import test_tabs { css, open_blank_tab, open_tab }
import ../rules/clock_time { at }
import ../rules/samples { guest, main_dish, party_of }

with test_tabs

test "each gap names its dish, its guests and the other ways to close it" {
  tab = open_tab("/")
  expect tab.texts(css(".gap h3"))
    == ["A vegan main for 2", "A side for 3", "A vegan dessert for 1"]
  expect tab.texts(css(".hungry"))[0] == "Priya and Sam would go without. Ben could bring:"
  expect tab.texts(css(".remedy")) == [
    "Or list what's in the Famous chili May feed up to 2 more",
    "Or stretch the Green salad to 9 Feeds 3 more",
    "Or serve sides at 7:30 pm Feeds 3 more",
  ]
}

test "taking the page's advice leaves no gaps" {
  tab = open_tab("/")
  tab.click("Chana masala")
  expect tab.value("Servings") == "2" and tab.value("Brought by") == "Ben"
  tab.click("Save")
  tab.click(css(".remedy", showing: each("stretch", "serve sides")))
  tab.click("Mango sticky rice")
  tab.click("Save")
  expect tab.is_visible("No gaps!") and tab.count(css(".gap, .quarter.missing")) == 0
  expect tab.texts(css(".coverage")) == ["Covered", "Covered", "Covered", "Covered"]
}

test "a list that turns out to have meat on it helps only the meat eater" {
  tab = open_tab("/")
  tab.click(css(".remedy", showing: "Famous chili"))
  tab.paste("Ingredients", "ground beef, kidney beans, tomatoes,")
  tab.click("That's everything in it")
  tab.click("Save")
  expect tab.texts(css("[data-course=main] .gap h3")) == ["A vegan main for 1"]
}

test "an idea that's canceled adds nothing" {
  tab = open_tab("/")
  tab.click("Chana masala")
  tab.click("Cancel")
  expect tab.is_visible("A vegan main for 2") and tab.is_disabled("Undo")
}

test "starters may be put back as far as the mains, but no further" {
  minute = each(0, 15)
  guests = [
    guest("Ann"),
    guest("Bo"),
    guest("Cy", arrives: at(19, minute)),
    guest("Di", arrives: at(22, 0)),
  ]
  starters = [main_dish("Soup", 2, cook: "Cy"), main_dish("Dip", 4, cook: "Di")].map(dish => Dish {
    ..dish,
    course: :starter,
  })

  tab = open_blank_tab()
  tab.store(:local, "party", json.encode(party_of(guests, starters)))
  tab.visit("/")
  expect tab.texts(css("[data-course=starter] .coverage")) == ["Feeds 2 of 4"]
  if minute == 15 {
    expect tab.texts(css(".remedy")) == []
  } else {
    expect tab.texts(css(".remedy")) == ["Or serve starters at 7:00 pm Feeds 1 more"]
    tab.click(css(".remedy"))
    expect tab.texts(css("[data-course=starter] .coverage")) == ["Feeds 3 of 4"]
  }
}
