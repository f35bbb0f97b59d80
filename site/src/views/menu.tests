import test_tabs { css, open_tab }
import ../rules/party { Dish }
import ../rules/samples { guest, main_of, party_of }
import ./steps { open_party }

with test_tabs

test "each course says how many it feeds, however many servings it has" {
  tab = open_tab("/")
  expect tab.texts(css(".coverage"))
    == ["Covered", "Feeds 8 of 10", "Feeds 7 of 10", "Feeds 9 of 10"]
  expect tab.texts(css(".course header small")) == [
    "6:30 pm · 12 servings",
    "7:00 pm · 18 servings",
    "7:00 pm · 14 servings",
    "8:00 pm · 26 servings",
  ]
}

test "a dish shows its cook, what's taken of it and what's in it" {
  tab = open_tab("/")
  expect tab.texts(css("[data-course=side] .dish p")) == [
    "From the host", "6 of 6 taken", "Vegan",
    "From Leo", "1 of 8 taken", "Vegan", "Not here until 7:30 pm",
  ]

  expect tab.count(css("[data-course=side] .dots i")) == 14
  expect tab.count(css("[data-course=side] .dots .taken")) == 7
  expect tab.texts(css("[data-course=main] .contents")) == [
    "Has meat, beef, animal rennet, dairy, egg, gluten and onion/garlic",
    "Vegetarian Has dairy, mushrooms and alcohol",
  ]

  expect tab.texts(css(".caution")) == ["Ingredients not listed", "Not here until 7:30 pm"]
}

test "one cook's dishes of the same name are numbered, and a dish for over 40 has no dots" {
  tab = open_party(
    party_of(
      [guest("Bo")],
      [
        main_of("Pie", 1, "rice", cook: "Bo"),
        main_of("pie", 41, "rice", cook: "Bo"),
        Dish { ..main_of("Pie", 40, "rice"), id: "third" },
      ],
    )
  )
  expect tab.texts(css(".dish h3"))
    == ["Pie (no. 1 from Bo)", "pie (no. 2 from Bo)", "Pie (from the host)"]
  expect tab.texts(css(".dish .servings")) == ["0 of 1 taken", "1 of 41 taken", "0 of 40 taken"]
  expect [1, 2, 3].map(place => tab.count(css(".dish:nth-child({place}) .dots i"))) == [1, 0, 40]
}
