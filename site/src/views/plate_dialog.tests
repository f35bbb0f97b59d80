import test_tabs { css, open_tab }

with test_tabs

test "a plate says why each other dish isn't on it" {
  tab = open_tab("/")
  tab.click("Priya's plate: no main or dessert")
  expect tab.texts(css("dialog h3")) == ["Bruschetta", "No main", "Green salad", "No dessert"]
  expect tab.texts(css("dialog li")) == [
    "Deviled eggs: has eggs and mayonnaise",
    "Lasagna: has beef, pasta and mozzarella",
    "Mushroom risotto: has butter",
    "Famous chili: not all its ingredients are known",
    "Roast potatoes: arrives too late",
    "Brownies: has chocolate, butter and eggs",
    "Pavlova: has egg whites and cream",
    "Honeyed pears: has honey",
  ]
}

test "a dish that has run out isn't offered as a second choice" {
  tab = open_tab("/")
  tab.click("Tom's plate: no side")
  expect tab.is_visible("Green salad: fine, but every serving is spoken for")
  expect tab.is_visible("Honeyed pears: also fine")
}

test "a plate says whose brownies it has, if another cook's have walnuts" {
  tab = open_tab("/")
  tab.click("Edit Honeyed pears")
  tab.type("Name", "Brownies")
  tab.click("Save")
  tab.click("Jonas's plate: a whole meal")
  expect tab.texts(css("dialog h3"))[3] == "Brownies (from Jonas)"
  expect tab.is_visible("Brownies (from Sam): has walnuts")
}
