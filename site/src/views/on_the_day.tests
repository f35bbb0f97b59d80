import test_tabs { css, open_tab }

with test_tabs

test "the day is in order, and says what to put aside" {
  tab = open_tab("/")
  tab.click("On the day")
  expect tab.texts(css(".timeline time"))
    == ["6:00 pm", "6:15 pm", "6:30 pm", "7:00 pm", "7:30 pm", "8:00 pm"]
  expect tab.texts(css(".timeline li:nth-child(3) > div > p"))
    == ["Rosa arrives with Famous chili", "Sam arrives with Honeyed pears", "Ben arrives"]

  expect tab.texts(css(".serving > *")) == [
    "Serve the starters",
    "Put aside Bruschetta for Priya",
    "Put aside Deviled eggs for Maya and Leo",
    "Serve the mains",
    "Put aside Mushroom risotto for Maya and Hana",
    "Put aside Famous chili for Leo",
    "Serve the sides",
    "Put aside Green salad for Priya, Maya, Jonas, Farah, Hana and Sam",
    "Serve the desserts",
    "Put aside Honeyed pears for Sam",
  ]
}

test "a dish's card claims no diet unless its list is complete" {
  tab = open_tab("/")
  tab.click("On the day")
  card = css(".table-card:first-child > *")
  expect tab.texts(card)
    == ["Bruschetta", "baguette, tomatoes, garlic, basil", "Vegan Has gluten and onion/garlic"]
  tab.click("Menu")
  tab.click("Edit Bruschetta")
  tab.click("That's everything in it")
  tab.click("Save")
  tab.click("On the day")
  expect tab.texts(card)[2..] == ["Has gluten and onion/garlic", "Ingredients only partly listed"]
}
