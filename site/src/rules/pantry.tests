fn foods_in(name: Str) -> List<Food>? { identify(name).foods }

test "an ingredient is known however it's written" {
  expect foods_in(" Chopped  WALNUTS ") == some([:tree_nuts])
  expect foods_in("anchovies") == some([:fish])
  expect foods_in("Crème fraîche") == some([:dairy])
  expect foods_in("tomatoes") == some([])
  expect foods_in("bay leaves") == some([])
}

test "a part of a name isn't enough" {
  expect foods_in("peanut butter") == some([:peanuts])
  expect foods_in(each("rice wine", "fried rice", "apple pie", "stock", "fresh", "")) is none
}

test "suggestions begin with what was typed" {
  expect suggestions("Butter") == ["butter", "buttermilk", "butternut squash", "peanut butter"]
  expect suggestions(" ").is_empty()
}
