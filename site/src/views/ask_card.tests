import json
import test_tabs { css, open_tab }
import ../rules/clock_time { at }
import ../rules/samples {
  guest, main_dish, main_of, numbered_guests, party_of, party_of_23, party_short_of_cooks,
  party_with_late_cook, party_without_mains,
}
import ./steps { mains, open_party }

with test_tabs

test "each ask names its dish and its guests, and the other ways to close its gap" {
  tab = open_tab("/")
  expect tab.texts(css(".ask h3"))
    == ["A vegan main for 4", "A side for 4", "A vegan dessert for 4"]
  expect tab.texts(css(".spare")) == ["2 to spare", "1 to spare", "3 to spare"]
  expect tab.texts(css(".hungry"))[0] == "Priya and Sam would go without. Ben could bring:"
  expect tab.texts(css(".remedy")) == [
    "Or list what's in the Famous chili May feed up to 2 more",
    "Or stretch the Green salad to 9 Feeds 3 more",
    "Or serve sides at 7:30 pm Feeds 3 more",
  ]
}

test "taking the page's advice leaves no gaps" {
  tab = open_tab("/")
  tab.click("Chana masala")
  expect tab.value("Servings") == "4" and tab.value("Brought by") == "Ben"
  tab.click("Save")
  tab.click(css(".remedy", showing: each("stretch", "serve sides")))
  tab.click("Mango sticky rice")
  tab.click("Save")
  expect tab.is_visible("No gaps!") and tab.count(css(".ask, .quarter.missing")) == 0
  expect tab.texts(css(".coverage")) == ["Covered", "Covered", "Covered", "Covered"]
}

test "a list that turns out to have meat on it helps only the meat eater" {
  tab = open_tab("/")
  tab.click(css(".remedy", showing: "Famous chili"))
  tab.paste("Ingredients", "ground beef, kidney beans, tomatoes,")
  tab.click("That's everything in it")
  tab.click("Save")
  expect tab.texts(css("[data-course=main] .ask :is(h3, .spare)"))
    == ["A vegan main for 4", "3 to spare"]
}

test "an idea that's canceled adds nothing" {
  tab = open_tab("/")
  tab.click("Chana masala")
  tab.click("Cancel")
  expect tab.is_visible("A vegan main for 4") and tab.is_disabled("Undo")
}

test "starters may be put back as far as the mains, but no further" {
  minute = each(0, 15)
  guests = [
    guest("Ann"),
    guest("Bo"),
    guest("Cy", arrives: at(19, minute)),
    guest("Di", arrives: at(22, 0)),
  ]
  starters = [main_dish("Soup", 2, cook: "Cy"), main_dish("Dip", 4, cook: "Di")].map(dish => Dish {
    ..dish,
    course: :starter,
  })

  tab = open_party(party_of(guests, starters))
  expect tab.texts(css("[data-course=starter] .coverage")) == ["Feeds 2 of 4"]
  if minute == 15 {
    expect tab.texts(css(".remedy")) == []
  } else {
    expect tab.texts(css(".remedy")) == ["Or serve starters at 7:00 pm Feeds 1 more"]
    tab.click(css(".remedy"))
    expect tab.texts(css("[data-course=starter] .coverage")) == ["Feeds 3 of 4"]
  }
}

test "a large gap shows as several asks, which cover nothing" {
  tab = open_party(party_of_23())
  expect mains(tab) == "Feeds 0 of 23"
  expect tab.texts(css(".ask h3"))
    == ["A vegan main without gluten for 10", "A main for 10", "A main for 4"]
  expect tab.texts(css(".hungry")) == [
    "G12, G23, G1, G2 and 6 others would go without. G2 could bring:",
    "G9, G10, G11, G13 and 6 others would go without. G3 could bring:",
    "G20, G21 and G22 would go without. G4 could bring:",
  ]

  expect tab.texts(css(".ideas button:first-child"))
    == ["Chana masala", "Lemon roast chicken", "Spinach frittata"]
  tab.click("Requests")
  expect tab.texts(css(".note h2")) == ["G2", "G3", "G4", "The host"]
}

test "the host can be asked, and an ask that nobody is free for says so" {
  expect open_party(party_short_of_cooks()).texts(css(".hungry")) == [
    "Ann and Bo would go without. Ann could bring:",
    "Cy and Di would go without. The host could bring:",
    "Ed would go without. Nobody is free to bring it.",
  ]
}

test "an idea that nobody is free to bring opens the form with the host as cook" {
  tab = open_party(party_with_late_cook())
  expect tab.texts(css(".coverage")) == ["Covered", "Feeds 0 of 3", "Covered", "Covered"]
  tab.click(css(".ask:has(.nobody) button", text: "Spinach frittata"))
  expect tab.value("Brought by") == "" and tab.value("Servings") == "1"
  expect tab.has_text(css(".over-limit"), "This puts the host at 91 servings")
}

test "a stretch offers what fits, and is given once however many asks there are" {
  var party = party_without_mains(numbered_guests(14))
  party.put_dish(main_dish("Lasagna", 8, cook: "G1"))
  tab = open_party(party)
  expect tab.texts(css(".ask h3")) == ["A main for 6"] and tab.is_visible("G2 could bring:")
  expect tab.texts(css(".remedy")) == ["Or stretch the Lasagna to 10 Feeds 2 more"]
  party.put_guest(guest("G2", limit: 1))
  party.put_guest(guest("G1", limit: 9))
  tab.store(:local, "party", json.encode(party))
  expect tab.texts(css(".ask h3")) == ["A main for 1", "A main for 5"]
  expect tab.texts(css(".remedy")) == ["Or stretch the Lasagna to 9 Feeds 1 more"]
  party.put_guest(guest("G1", limit: 6))
  tab.store(:local, "party", json.encode(party))
  expect tab.texts(css(".remedy")) == [] and mains(tab) == "Feeds 8 of 14"
  tab.click("Guests")
  expect tab.is_visible("8 servings, over the limit of 6")
}

test "nobody is free to cook for an early guest, though a late one could free her a serving" {
  guests = [guest("Ann", limit: 0), guest("Bob", diet: :vegan, arrives: at(19, 30))]
  var party = party_of(guests, [main_of("Dal", 1, "lentils")])
  party.host_limit = 1
  tab = open_party(party)
  expect mains(tab) == "Feeds 1 of 2"
  expect tab.texts(css("[data-course=main] .ask :is(h3, .spare, .hungry, .remedy)"))
    == ["A main for 1", "Ann would go without. Nobody is free to bring it."]
}

test "a vegan may go without while an earlier guest who only avoids peanuts is served" {
  tab = open_party(
    party_of(
      [guest("Ann", avoids: [:peanuts]), guest("Bob", diet: :vegan), guest("Cy")],
      [main_of("Dal", 1, "lentils"), main_of("Stew", 1, "beef, peanuts")],
    )
  )
  expect mains(tab) == "Feeds 2 of 3"
  expect tab.texts(css("[data-course=main] .ask :is(h3, .spare, .hungry, .remedy)")) == [
    "A vegan main for 4",
    "3 to spare",
    "Bob would go without. Cy could bring:",
    "Or stretch the Dal to 2 Feeds 1 more",
  ]
}
