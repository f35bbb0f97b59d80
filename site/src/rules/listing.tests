test "a corrected name takes on what the host added, and not what the pantry said of the old one" {
  before = [Ingredient { name: "butter", foods: [:dairy, :honey] }]
  expect with_names(before, ["peanut butter"])[0].foods == some([:honey, :peanuts])
  expect with_names(before, ["herb butter"])[0].foods is none
  expect with_names(before, ["butter", "rice"]) == [before[0], identify("rice")]
}

test "an answer whose press enters a correction counts as if it had come first" {
  (from, to) =
    each(("tumeric", "butter"), ("tumeric", "tadka"), ("tumeric", "salt"), ("salt", "slat"))
  start = ["salt", "tumeric", "pesto"].map(name => identify(name))
  names: List<Text> = start
    .map(it => it.name)
    .filter(name => name != to)
    .map(name => if name == from { to } else { name })
  nuts = Tick { food: :tree_nuts, is_on: true }

  var (first, answered_first) = (Editor(), copy start)
  first.tick(edit answered_first, ask_about(start[1]), nuts)
  first.set_names(edit answered_first, names, [to])

  var (second, corrected_first) = (Editor(), copy start)
  second.begin_press(ask_about(start[1]))
  second.set_names(edit corrected_first, names, [to])
  shown = second.question(corrected_first) else panic("the pesto is unknown")
  second.tick(edit corrected_first, shown, nuts)

  expect corrected_first == answered_first and second.press is none
  expect second.question(corrected_first)?.name == if from == "tumeric" { to } else { "tumeric" }
}

test "a listed name that's entered again leaves the ingredients just as they were" {
  var editor = Editor(), ingredients: List<Ingredient> = [identify("pasta")]
  editor.set_names(edit ingredients, ["pasta"], ["pasta"])
  expect ingredients == [identify("pasta")]
}
