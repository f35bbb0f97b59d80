import test_tabs { css, open_tab }
import ./steps { edit_guest, mains, start_main }

with test_tabs

test "a dish counts for the vegan only once its list is said to be complete" {
  tab = open_tab("/")
  start_main(tab, "lentils, onion")
  expect tab.has_text(css(".audience"), "Ingredients only partly listed")
  tab.click("Save")
  expect mains(tab) == "Feeds 8 of 10"
  tab.click("Edit Dal")
  tab.click("That's everything in it")
  expect tab.is_visible("Suits everyone on the list.")
  tab.click("Save")
  expect mains(tab) == "Covered"
}

test "an unknown ingredient holds a dish back until the host says what's in it" {
  tab = open_tab("/")
  start_main(tab, "lentils, tadka, hing", is_complete: true)
  expect tab.is_visible("What's in the tadka?")
  tab.click("honey")
  tab.click("Done")
  tab.click("Save")
  expect mains(tab) == "Feeds 8 of 10" and tab.is_visible("Not known what's in the hing")
  tab.click("Edit Dal")
  tab.click("None of these")
  expect tab.is_visible("Doesn't suit Priya.")
  tab.click("Save")
  expect mains(tab) == "Feeds 9 of 10"
}

test "an ingredient that's still being typed is saved too" {
  tab = open_tab("/")
  start_main(tab, "lentils", is_complete: true)
  tab.type("Ingredients", "ghee")
  tab.click("Save")
  expect mains(tab) == "Feeds 8 of 10" and tab.is_visible("Vegetarian Has dairy")
}

test "a dish from a late cook doesn't fill the gap" {
  tab = open_tab("/")
  start_main(tab, "lentils", is_complete: true)
  tab.type("Brought by", "Leo (arrives 7:30 pm)")
  tab.click("Save")
  expect mains(tab) == "Feeds 8 of 10" and tab.is_visible("Edit Dal")
}

test "a dish needs a name and a sensible number of servings" {
  (field, typed) = each(("Name", " "), ("Servings", ""), ("Servings", "0"), ("Servings", "lots"))
  tab = open_tab("/")
  start_main(tab, "lentils")
  tab.type(field, typed)
  tab.click("Save")
  expect tab.count(css("dialog")) == 1
  tab.press("escape")
  expect tab.count(css(".dish")) == 10
}

test "a dish isn't given to a cook whom another tab has removed" {
  tab = open_tab("/")
  start_main(tab, "lentils")
  tab.type("Brought by", "Ben (arrives 6:30 pm)")
  other = open_tab("/")
  edit_guest(other, "Ben")
  other.click("Remove")
  tab.click("Save")
  expect tab.is_visible("That cook is no longer coming. Choose another.")
}

test "removing a dish opens a gap" {
  tab = open_tab("/")
  tab.click("Edit Mushroom risotto")
  tab.click("Remove")
  expect mains(tab) == "Feeds 6 of 10"
}
