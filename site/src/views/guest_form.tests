import test_tabs { css, open_tab }

with test_tabs

test "a new guest's diet and arrival decide their plate, and last after a reload" {
  tab = open_tab("/")
  tab.click("Add a guest")
  tab.type("Name", " Noor ")
  tab.type("Arrives", "19:45")
  tab.click("Vegan")
  tab.click("gluten")
  tab.click("Save")
  tab.reload()
  expect tab.is_visible("Noor's plate: no starter, main or dessert")
  expect tab.texts(css(".coverage"))
    == ["Feeds 10 of 11", "Feeds 8 of 11", "Feeds 8 of 11", "Feeds 9 of 11"]
}

test "a guest needs a name of their own" {
  tab = open_tab("/")
  tab.click("Add a guest")
  tab.type("Name", "  ")
  tab.click("Save")
  expect tab.is_visible("Give the guest a name.")
  tab.type("Name", "PRIYA")
  tab.click("Save and add another")
  expect tab.has_text(css("form .alert"), "Priya is already on the list.")
  tab.click("Cancel")
  expect tab.count(css(".seat")) == 10
}

test "a guest isn't saved with a blank time" {
  tab = open_tab("/")
  tab.click("Add a guest")
  tab.type("Name", "Noor")
  tab.type("Arrives", "")
  tab.click(each("Save", "Save and add another"))
  tab.click("Cancel")
  expect tab.count(css(".seat")) == 10
}

test "the next guest doesn't inherit the last one's diet" {
  tab = open_tab("/")
  tab.click("Add a guest")
  tab.type("Name", "Noor")
  tab.click("Vegan")
  tab.click("Save and add another")
  expect tab.value("Name") == "" and tab.is_focused("Name") and tab.is_checked("Omnivore")
  tab.type("Name", "Olu")
  tab.press("enter")
  expect tab.count(css("dialog")) == 0 and tab.count(css(".seat")) == 12
}
