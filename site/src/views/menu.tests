import test_tabs { css, open_tab }

with test_tabs

test "each course says how many it feeds, however many servings it has" {
  tab = open_tab("/")
  expect tab.texts(css(".coverage"))
    == ["Covered", "Feeds 8 of 10", "Feeds 7 of 10", "Feeds 9 of 10"]
  expect tab.texts(css(".course header small")) == [
    "6:30 pm · 12 servings",
    "7:00 pm · 18 servings",
    "7:00 pm · 14 servings",
    "8:00 pm · 26 servings",
  ]
}

test "a dish shows its cook, what's taken of it and what's in it" {
  tab = open_tab("/")
  expect tab.texts(css("[data-course=side] .dish p")) == [
    "From the host", "6 of 6 taken", "Vegan",
    "From Leo", "1 of 8 taken", "Vegan", "Not here until 7:30 pm",
  ]

  expect tab.count(css("[data-course=side] .dots i")) == 14
  expect tab.count(css("[data-course=side] .dots .taken")) == 7
  expect tab.texts(css("[data-course=main] .contents")) == [
    "Has meat, beef, animal rennet, dairy, egg, gluten and onion/garlic",
    "Vegetarian Has dairy, mushrooms and alcohol",
  ]

  expect tab.texts(css(".caution")) == ["Ingredients not listed", "Not here until 7:30 pm"]
}
