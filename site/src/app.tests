import test_tabs { css, open_tab }
import ./rules/food { Diet, Food }
import ./rules/party { Course, Dish }
import ./rules/samples { guest, main_dish, party_of }
import ./rules/spelling { plain }
import ./views/steps { mains, open_party }

with test_tabs

test "the table shows whose plates have gaps" {
  tab = open_tab("/")
  expect tab.texts(css(".verdict > *"))
    == ["5 of 10 plates are whole", "Priya, Tom, Rosa, Sam and Ben would miss out."]
  expect tab.is_visible("Priya's plate: no main or dessert")
  expect tab.is_visible("Leo's plate: a whole meal")
  missing = ["starter", "main", "side", "dessert"].map(course => {
    tab.count(css(".quarter.missing[data-course={course}]"))
  })

  expect missing == [0, 2, 3, 1]
}

test "README.md's walk through the example goes just as it says" {
  tab = open_tab("/")
  expect tab.is_visible("Harvest supper Example") and tab.is_visible("5 of 10 plates are whole")
  tab.click("Priya's plate: no main or dessert")
  expect tab.is_visible("No main") and tab.is_visible("No dessert")
  tab.click("Close")

  expect tab.is_visible("A vegan main for 4")
  expect tab.texts(css(".hungry"))[0] == "Priya and Sam would go without. Ben could bring:"
  tab.click("Chana masala")
  tab.click("Save")
  expect mains(tab) == "Covered" and tab.is_visible("6 of 10 plates are whole")

  tab.click(css(".remedy", showing: "Or stretch the Green salad to 9"))
  expect tab.is_visible("9 of 10 plates are whole")
  expect tab.texts(css(".ask h3")) == ["A vegan dessert for 4"]

  tab.click("Put these on the menu")
  expect tab.texts(css(".dish:has(.unagreed) :is(h3, .cook)"))
    == ["Mango sticky rice", "From Priya"]
  expect tab.is_visible("No gaps!") and tab.is_visible("1 dish isn't yet agreed.")
  tab.click("Edit Mango sticky rice")
  tab.click("Save")
  expect tab.count(css(".unagreed")) == 0

  tab.click("Requests")
  tab.click("Copy the request for Ben")
  expect tab.copied() == """
    Hi Ben! For Harvest supper, could you bring:
    • Chana masala (chickpeas, tomatoes, onion, ginger, cumin, sunflower oil) for 4, by 7:00 pm. Please keep it vegan, for Priya and Sam.
    If the ingredients change, let me know. Thank you!
    """
}

// A quarter of the guests are vegan, and each course has 24 vegan servings and 96 with dairy.
fn street_party() -> Party {
  guests = List.filled_by(120, i => guest("Neighbor {i}", diet: Diet.all[i % 4]))
  dishes = List.filled_by(60, i => {
    has: List<Food> = if i < 12 { [] } else { [:dairy] }
    Dish { ..main_dish("Dish {i}", 8, has: has, cook: "Neighbor {i}"), course: Course.all[i % 4] }
  })

  party_of(guests, dishes)
}

test "a serving for each of 120 guests isn't enough if the vegans' run out" {
  tab = open_party(street_party())
  expect tab.texts(css(".coverage")) == List<Text>.filled(4, "Feeds 114 of 120")
  expect tab.is_visible("A vegan main for 6")
  tab.click("Guests")
  tab.click("Next page")
  expect tab.is_visible("Edit Neighbor 25")
}

test "wherever the page names a guest's dish, the name leads to that dish's card alone" {
  set_time_limit(120s)
  cooks: List<Text?> = [none, "Bo", "Cy"]
  other_name = each("Pie", "PIE", "Stew")
  (safe, other) = (cooks[each(0, 1)], cooks[each(0..3)])
  dishes = [
    Dish { ..main_dish(other_name, 1, has: [:tree_nuts], cook: other), id: "other" },
    main_dish("Pie", 1, cook: safe),
  ]

  party = party_of([guest("Ann", avoids: [:tree_nuts]), guest("Bo"), guest("Cy")], dishes)
  tab = open_party(party)
  [nutty, hers] = tab.texts(css(".dish h3")) else panic("there are two dishes")
  expect plain(nutty) != plain(hers) and (hers == "Pie") == (other_name == "Stew")
  expect tab.texts(css(".remedy"))
    == [nutty, hers].map(it => "Or stretch the {it} to 2 Feeds 1 more")
  tab.click(css(".seat strong", text: "Ann"))
  expect tab.texts(css("dialog h3"))[1] == hers and tab.is_visible("{nutty}: has filling")
  tab.click("Close")
  tab.click("Guests")
  expect tab.texts(css(".helping")) == [hers, nutty]
  tab.click("On the day")
  expect tab.texts(css(".serving p")) == ["Put aside {hers} for Ann"]
  expect tab.texts(css(".table-card h3")) == [nutty, hers]
}

test "every section fits a phone, even with a long name" {
  set_time_limit(120s)
  tab = open_tab("/")
  tab.resize(360, 740)
  tab.click("Add a guest")
  tab.type("Name", "Wolfeschlegelsteinhausenbergerdorff".repeat(2))
  tab.click("Save")
  for section in ["Menu", "Guests", "Requests", "On the day"] {
    tab.click(section)
    expect not tab.overflows_horizontally(css("html"))
  }
}

test "random use never breaks the page" {
  set_time_limit(120s)
  open_tab("/").run_random_steps(120)
}
