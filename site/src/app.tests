import test_tabs { css, open_tab }

with test_tabs

test "the table shows whose plates have gaps" {
  tab = open_tab("/")
  expect tab.texts(css(".verdict > *"))
    == ["5 of 10 plates are whole", "Priya, Tom, Rosa, Sam and Ben would miss out."]
  expect tab.is_visible("Priya's plate: no main or dessert")
  expect tab.is_visible("Leo's plate: a whole meal")
  missing = ["starter", "main", "side", "dessert"].map(course => {
    tab.count(css(".quarter.missing[data-course={course}]"))
  })

  expect missing == [0, 2, 3, 1]
}
