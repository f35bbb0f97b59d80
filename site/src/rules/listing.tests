test "a corrected name takes on what the host added, and not what the pantry said of the old one" {
  before = [Ingredient { name: "butter", foods: [:dairy, :honey] }]
  expect with_names(before, ["peanut butter"])[0].foods == some([:honey, :peanuts])
  expect with_names(before, ["herb butter"])[0].foods is none
  expect with_names(before, ["butter", "rice"]) == [before[0], identify("rice")]
}
