import test_tabs { css, open_tab }
import ./steps { open_file, open_stored }

with test_tabs

test "a new potluck is empty, claims nothing, and can give way to the example" {
  tab = open_tab("/")
  expect tab.is_visible("Example")
  tab.click("New potluck")
  tab.click("Start")
  expect tab.is_visible("Give the potluck a name.")
  tab.type("Name", "Picnic")
  tab.click("Start")
  expect tab.texts(css("h1")) == ["Picnic"] and tab.is_visible("The table is laid")
  expect tab.count(css(".coverage, .ask, .dish, .seat")) == 0
  tab.click("Guests")
  expect tab.is_visible("Nobody's on the list yet.")
  tab.click("Requests")
  expect tab.has_text(css(".empty"), "a message here for each cook")
  tab.click("On the day")
  expect tab.is_visible("Each dish that you add gets a card.")
  tab.click("More")
  tab.click("Show the example")
  tab.click("Replace")
  expect tab.is_visible("5 of 10 plates are whole")
}

test "serving a course before its cooks arrive uncovers it" {
  tab = open_tab("/")
  tab.click("Starters are at 6:30 pm. Change the times")
  tab.type("Starters at", "18:00")
  tab.click("Save")

  // Priya eats at 6:00, and the only vegan starter comes at 6:15.
  expect tab.texts(css("[data-course=starter] .ask :is(h3, .spare)"))
    == ["A vegan starter for 4", "3 to spare"]
}

test "a sheet that's saved to a file opens in another browser" {
  set_time_limit(120s)
  tab = open_tab("/")
  tab.click("Chana masala")
  tab.click("Save")
  tab.click("More")
  tab.click("Save to a file")
  saved = tab.downloads()[0]
  expect saved.name == "Harvest supper.json"
  other = open_tab("/", browser: "phone")
  open_file(other, saved.body, name: saved.name)
  expect other.is_visible("6 of 10 plates are whole")
}

test "a file that isn't a sheet changes nothing" {
  tab = open_tab("/")
  open_file(tab, `{"title": "Taxes"}`.bytes, name: "other.json")
  expect tab.has_text(css("dialog .alert"), "That isn't a sheet")
  tab.click("Cancel")
  expect tab.is_disabled("Undo")
}

test "the host is told if what was saved can't be read" {
  tab = open_stored("nonsense")
  expect tab.has_text(css(".alert"), "couldn't be read")
}
