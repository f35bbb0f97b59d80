import test_tabs { css, open_tab }

with test_tabs

test "each guest's row has their diet, their dish and their likely plate" {
  tab = open_tab("/")
  tab.click("Guests")
  cells = tab.texts(css("tbody td")).chunks(9).map(row => row[..8].join(" | "))
  expect cells.size == 10
  expect cells[0]
    == "Priya | Vegan | 6:00 pm | 0 servings, no limit | Bruschetta | Nothing | Green salad | Nothing"
  expect cells[2]
    == "Maya | Vegetarian, no gluten | 6:15 pm | Mushroom risotto 4 servings, no limit | Deviled eggs | Mushroom risotto | Green salad | Pavlova"
}

test "editing a guest from their row changes their plate" {
  tab = open_tab("/")
  tab.click("Guests")
  tab.click("Edit Priya")
  tab.click("Vegetarian")
  tab.click("Save")
  expect tab.is_visible("Priya's plate: a whole meal")
}
