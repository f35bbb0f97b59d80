fn meant(typed: Str) -> List<Food> { things_named(typed).flat_map(thing => foods_meant_by(thing)) }

test "only the things themselves are kept" {
  expect things_named("No kiwi or Passion-fruit") == ["kiwi", "passion fruit"]
  expect things_named("allergic to figs") == ["figs"]
  expect things_named(each("no allergies", " - ")).is_empty()
}

test "an avoided word stands for its kind of food" {
  expect meant(each("Milk", "dairy", "lactose", "lactose intolerant", "cow's milk")) == [:dairy]
  expect meant(each("nuts", "nut allergy")) == [:peanuts, :tree_nuts]
  expect meant(each("gluten-free", "celiac disease")) == [:gluten]
  expect meant("tree nut") == [:tree_nuts]
  expect meant("vegan").has(:honey)
  expect meant(each("kiwi", "coconut milk")).is_empty()
}
