// Page tests of asks that are rounded up to the smallest dish.
import test_tabs { BrowserTab, css, open_tab }
import ../rules/samples { guest, main_dish, numbered_guests, party_without_mains }
import ./steps { asks, mains, open_party, open_settings }

with test_tabs

fn set_smallest_dish(tab: BrowserTab, typed: Str) {
  open_settings(tab)
  tab.type("Smallest dish to ask for", typed)
  tab.click("Save")
}

const example_asks: List<Text> = [
  "A vegan main for 4", "2 to spare",
  "A side for 4", "1 to spare",
  "A vegan dessert for 4", "3 to spare",
]

test "the example's asks are for 4, in the requests too, and feed nobody yet" {
  tab = open_tab("/")
  expect asks(tab) == example_asks
  expect tab.texts(css(".hungry")) == [
    "Priya and Sam would go without. Ben could bring:",
    "Tom, Rosa and Ben would go without. Priya could bring:",
    "Priya would go without. Tom could bring:",
  ]

  expect tab.texts(css(".coverage"))
    == ["Covered", "Feeds 8 of 10", "Feeds 7 of 10", "Feeds 9 of 10"]
  tab.click("Requests")
  for (cook, ask) in [("Ben", "vegan main"), ("Priya", "side"), ("Tom", "vegan dessert")] {
    tab.click("Copy the request for {cook}")
    expect (tab.copied() else "").contains("• A {ask} for 4, by")
  }
}

test "an ask opens the form with its rounded size, which the host may make smaller" {
  tab = open_tab("/")
  tab.click("Another dessert")
  expect tab.value("Servings") == "4" and tab.value("Brought by") == "Tom"
  tab.click("Cancel")
  tab.click("Baked apples")
  expect tab.value("Servings") == "4" and tab.value("Brought by") == "Tom"
  tab.type("Servings", "1")
  tab.click("Save")
  expect tab.texts(css("[data-course=dessert] .dish:last-child :is(h3, .servings)"))
    == ["Baked apples", "1 of 1 taken"]
  expect tab.texts(css("[data-course=dessert] .coverage")) == ["Covered"]
}

test "the asks go on the menu at their rounded size, and one Undo brings them back" {
  tab = open_tab("/")
  tab.click("Put these on the menu")
  expect tab.texts(css(".dish:has(.unagreed) h3"))
    == ["Chana masala", "Tabbouleh", "Mango sticky rice"]
  expect tab.texts(css(".dish:has(.unagreed) .servings")).all(it => it.ends_with(" of 4 taken"))
  expect tab.texts(css(".verdict > *"))
    == ["No gaps!", "Everyone can put together a whole meal.", "3 dishes aren't yet agreed."]
  tab.click("Undo")
  expect asks(tab) == example_asks
}

test "once on the menu, a spare serving feeds a new guest" {
  tab = open_party(party_without_mains([guest("Ann")]))
  tab.click("Put these on the menu")
  tab.click("Add a guest")
  tab.type("Name", "Noor")
  tab.click("Save")
  expect mains(tab) == "Covered"
    and tab.texts(css("[data-course=main] .servings")) == ["2 of 4 taken"]
}

test "only an ask that's below the smallest dish has any to spare" {
  tab = open_party(party_without_mains(numbered_guests(23)))
  expect asks(tab) == ["A main for 10", "A main for 10", "A main for 4", "1 to spare"]
  expect tab.texts(css(".hungry span")) == ["G1", "G2", "G3"].map(name => "{name} could bring:")
  expect tab.texts(css(".hungry"))[2].starts_with("G21, G22 and G23 would go without.")
  set_smallest_dish(tab, "6")
  expect asks(tab) == ["A main for 10", "A main for 10", "A main for 6", "3 to spare"]
  set_smallest_dish(tab, "3")
  expect asks(tab) == ["A main for 10", "A main for 10", "A main for 3"]
}

test "advice to stretch a dish isn't rounded up" {
  var party = party_without_mains(numbered_guests(9))
  party.put_dish(main_dish("Lasagna", 8, cook: "G1"))
  tab = open_party(party)
  expect asks(tab) == ["A main for 4", "3 to spare"]
  expect tab.texts(css(".hungry")) == ["G9 would go without. G2 could bring:"]
  expect tab.texts(css(".remedy")) == ["Or stretch the Lasagna to 9 Feeds 1 more"]
}

test "an ask that stops at its cook's limit is that size everywhere" {
  tab = open_party(party_without_mains([guest("Ann", limit: 3)]))
  expect asks(tab) == ["A main for 3", "2 to spare"]
  tab.click("Another main")
  expect tab.value("Servings") == "3" and tab.count(css(".over-limit")) == 0
  tab.click("Cancel")
  tab.click("Requests")
  expect tab.screen().contains("A main for 3, by 7:00 pm.")
  tab.click("Menu")
  tab.click("Put these on the menu")
  tab.click("Guests")
  expect tab.texts(css(".cooking")) == ["3 servings, limit of 3"]
}
