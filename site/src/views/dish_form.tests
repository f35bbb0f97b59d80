import test_tabs { css, open_tab, role }
import ../rules/pantry { known_names }
import ./steps { edit_guest, mains, open_empty, save_and_read, start_main }

with test_tabs

test "a dish counts for the vegan only once its list is said to be complete" {
  tab = open_tab("/")
  start_main(tab, "lentils, onion")
  expect tab.has_text(css(".audience"), "Ingredients only partly listed")
  tab.click("Save")
  expect mains(tab) == "Feeds 8 of 10"
  tab.click("Edit Dal")
  tab.click("That's everything in it")
  expect tab.is_visible("Suits everyone on the list.")
  tab.click("Save")
  expect mains(tab) == "Covered"
}

test "an unknown ingredient holds a dish back until the host says what's in it" {
  tab = open_tab("/")
  start_main(tab, "lentils, tadka, hing", is_complete: true)
  expect tab.is_visible("What's in the tadka?")
  tab.click("honey")
  tab.click("Done")
  tab.click("Save")
  expect mains(tab) == "Feeds 8 of 10" and tab.is_visible("Not known what's in the hing")
  tab.click("Edit Dal")
  tab.click("None of these")
  expect tab.is_visible("Doesn't suit Priya.")
  tab.click("Save")
  expect mains(tab) == "Feeds 9 of 10"
}

test "a tick that's taken back doesn't make an ingredient harmless" {
  tab = open_tab("/")
  start_main(tab, "tadka", is_complete: true)
  tab.click("egg")
  tab.click("egg")
  tab.click("Save")
  expect mains(tab) == "Feeds 8 of 10"
}

test "a double click doesn't answer for the next ingredient too" {
  tab = open_tab("/")
  start_main(tab, "hing, tadka")
  tab.double_click("None of these")
  expect tab.is_visible("What's in the tadka?")
}

test "a correction to the pantry is kept, even if Save comes before Done" {
  tab = open_tab("/")
  start_main(tab, "lentils", is_complete: true)
  tab.click("Change what's in lentils")
  tab.click("dairy")
  tab.paste("Ingredients", "salt,")
  tab.click("Save")
  expect mains(tab) == "Feeds 8 of 10" and tab.is_visible("Vegetarian Has dairy")
}

test "an ingredient that's still being typed is saved too" {
  tab = open_tab("/")
  start_main(tab, "lentils", is_complete: true)
  tab.type("Ingredients", "ghee")
  tab.click("Save")
  expect mains(tab) == "Feeds 8 of 10" and tab.is_visible("Vegetarian Has dairy")
}

test "a dish from a late cook doesn't fill the gap" {
  tab = open_tab("/")
  start_main(tab, "lentils", is_complete: true)
  tab.type("Brought by", "Leo (arrives 7:30 pm)")
  tab.click("Save")
  expect mains(tab) == "Feeds 8 of 10" and tab.is_visible("Edit Dal")
}

test "a dish needs a name and a sensible number of servings" {
  (field, typed) = each(("Name", " "), ("Servings", ""), ("Servings", "0"), ("Servings", "lots"))
  tab = open_tab("/")
  start_main(tab, "lentils")
  tab.type(field, typed)
  tab.click("Save")
  expect tab.count(css("dialog")) == 1
  tab.press("escape")
  expect tab.count(css(".dish")) == 10
}

test "a dish isn't given to a cook whom another tab has removed" {
  tab = open_tab("/")
  start_main(tab, "lentils")
  tab.type("Brought by", "Ben (arrives 6:30 pm)")
  other = open_tab("/")
  edit_guest(other, "Ben")
  other.click("Remove")
  tab.click("Save")
  expect tab.is_visible("That cook is no longer coming. Choose another.")
}

test "removing a dish opens a gap" {
  tab = open_tab("/")
  tab.click("Edit Mushroom risotto")
  tab.click("Remove")
  expect mains(tab) == "Feeds 6 of 10"
}

test "Enter doesn't turn a tortilla into a corn tortilla" {
  tab = open_tab("/")
  start_main(tab, "lentils", is_complete: true)
  tab.type("Ingredients", "tortilla")
  tab.press("enter")
  tab.click("Save")
  expect mains(tab) == "Feeds 8 of 10"
  expect tab.is_visible("Not known what's in the tortilla")
}

// Each word of a longer name brings that name up as a suggestion.
test "an ingredient is saved as it was typed, however the entry is ended" {
  set_time_limit(120s)
  var words = known_names()
    .filter(name => name.contains(" "))
    .flat_map(name => name.words().list().map(word => "{word}"))
    .sorted()
  words.dedup()
  ending = each("enter", ",", "tab")
  tab = open_empty()
  start_main(tab, "hing")
  for word in words {
    tab.type("Ingredients", word)
    tab.press(ending)
  }

  expect save_and_read(tab)[1..].map(it => it.name) == words
}

test "a suggestion is taken when it's chosen, by a click or by the arrows" {
  tab = open_empty()
  start_main(tab, "hing")
  tab.type("Ingredients", "tortilla")
  if each(true, false) {
    tab.click(role(:option, "corn tortilla"))
  } else {
    tab.press("down")
    tab.press("enter")
  }

  expect save_and_read(tab).map(it => it.name) == ["hing", "corn tortilla"]
}

test "Enter takes no suggestion for a name that's typed again, or is being corrected" {
  tab = open_tab("/")
  start_main(tab, "hing, tortilla")
  if each(true, false) { tab.press_in("Ingredients", "backspace") }
  tab.type("Ingredients", "tortill")
  tab.press("a")
  tab.press("enter")
  expect save_and_read(tab).map(it => it.name) == ["hing", "tortilla"]
}

test "the nuts that the host ticked stay when Backspace corrects chocolate to dark chocolate" {
  tab = open_tab("/")
  start_main(tab, "chocolate", is_complete: true)
  tab.click("Change what's in chocolate")
  tab.click("tree nuts")
  tab.click("Done")
  tab.press_in("Ingredients", "backspace")
  tab.type("Ingredients", "dark chocolate")
  tab.press("enter")
  expect tab.texts(css(".audience")) == ["Doesn't suit Priya, Jonas and Sam."]
}

test "Escape in a mistyped ingredient doesn't throw the whole dish away" {
  tab = open_tab("/")
  start_main(tab, "lentils, onion")
  tab.type("Ingredients", "tumeric")

  // The second press answers the question, and the third asks it again.
  for _ in 0..each(1, 3) { tab.press("escape") }

  tab.click("Keep editing")
  expect save_and_read(tab).map(it => it.name)[..2] == ["lentils", "onion"]
}

test "Escape asks before an ingredient that's still being typed is lost" {
  tab = open_tab("/")
  tab.click("Edit Famous chili")
  tab.type("Ingredients", "beef mince")
  tab.press("escape")
  expect tab.is_visible("Discard what you've entered?")
  tab.click("Keep editing")
  tab.click("Save")
  tab.click("Edit Famous chili")
  expect tab.is_visible("What's in the beef mince?")
}
