import test_tabs { css, open_tab, role }
import ../rules/pantry { identify, known_names }
import ./steps { mains, open_empty, open_with_ann_avoiding, save_and_read, start_main, ticked }

with test_tabs

test "peanut sauce has peanuts, though the host only ticks soy" {
  tab = open_with_ann_avoiding("peanuts")
  start_main(tab, "peanut sauce, rice", is_complete: true)
  at_first = ticked(tab)
  tab.click("soy")
  if each(true, false) { tab.click("Done") }
  tab.click("Save")
  expect mains(tab) == "Feeds 0 of 1" and tab.has_text(css(".dish"), "Has peanuts and soy")
  expect at_first == [:peanuts]
}

test "ticks that come from the name aren't an answer until they're confirmed" {
  tab = open_with_ann_avoiding("sesame")
  start_main(tab, "peanut sauce, rice", is_complete: true)
  expect tab.has_text(css(".question"), "Ticked from the name to start with: peanuts.")
  tab.click("Save")
  expect tab.is_visible("Not known what's in the peanut sauce") and mains(tab) == "Feeds 0 of 1"
  tab.click("Edit Dal")
  expect ticked(tab) == [:peanuts]
  tab.click("Done")
  tab.click("Save")
  expect mains(tab) == "Covered"
}

test "a host who unticks a kind is believed, and the next question has its own ticks" {
  tab = open_empty()
  start_main(tab, "vegan butter, herb butter")
  tab.click("dairy")
  tab.click("None of these")
  expect tab.is_visible("What's in the herb butter?") and ticked(tab) == [:dairy]
  tab.click("Change what's in vegan butter")
  expect ticked(tab) == [] and not tab.has_text(css(".question"), "from the name")
  expect save_and_read(tab).map(it => it.foods) == [some([]), none]
}

test "an ingredient that's removed and entered again starts from its name again" {
  tab = open_empty()
  start_main(tab, "peanut sauce")
  tab.click("peanuts")
  tab.click("Remove: peanut sauce")
  tab.paste("Ingredients", "peanut sauce,")
  expect ticked(tab) == [:peanuts]
}

test "the pantry knows tomatoes as a plural, but the host is asked about hummuses" {
  tab = open_empty()
  start_main(tab, "hummuses, tomatoes")
  expect tab.is_visible("What's in the hummuses?")
  tab.click("None of these")
  expect tab.count(css(".question")) == 0
}

test "a sausage that's ticked as meat has pork, unless the host unticks that" {
  tab = open_with_ann_avoiding("pork")
  start_main(tab, "sausage, rice", is_complete: true)
  expect ticked(tab) == []
  tab.click("meat")
  with_meat = ticked(tab)
  (unticks_pork, coverage) = each((false, "Feeds 0 of 1"), (true, "Covered"))
  if unticks_pork { tab.click("pork") }
  tab.click("Done")
  tab.click("Save")
  expect mains(tab) == coverage and with_meat == [:meat, :pork, :beef]
  tab.reload()
  expect mains(tab) == coverage
}

test "whatever was ticked before, ticking meat names a meat, and no other click changes two kinds" {
  set_time_limit(120s)
  kinds = [Food.meat, :pork, :beef, :soy]
  tab = open_empty()
  start_main(tab, each("sausage", "chicken stock", "meat sauce", "bacon bits"))
  for _ in 0..2 {
    (food, before) = (kinds[each(0..kinds.size)], ticked(tab))
    tab.click(css(".question label", text: food.label))
    after = ticked(tab)
    changed = Food.all.filter(it => before.has(it) != after.has(it))
    is_any_meat = food == :meat and not before.any(it => it is :meat | :pork | :beef)
    expected: List<Food> = if is_any_meat { [:meat, :pork, :beef] } else { [food] }
    expect changed == expected
  }
}

// Each known ingredient, kind of food and diet, with the kinds that it shows in a longer name.
fn parts_of_names() -> List<(Text, List<Food>)> {
  var parts = known_names().map(name => (name, identify(name).foods else panic("it's known")))
  for food in Food.all {
    kinds: List<Food> = if food == :meat { [:meat, :pork, :beef] } else { [food] }
    if not known_names().has(food.label) { parts.push((food.label, kinds)) }
  }

  for diet in ["vegan", "vegetarian", "pescatarian", "celiac"] { parts.push((diet, [])) }

  parts
}

const frames: List<Text> = ["_ and * mix", "Gran's _ (with *)", "_ & *: spicy!", "2 _ - *-style"]

test "an ingredient is unknown until it's answered, and then has all that its name shows" (
  seeds: [u16; 3],
  clicks: [Food?; 3],
  is_confirmed: Bool,
) {
  set_time_limit(120s)
  parts = parts_of_names().reversed()
  (one, other) = (parts[Int(seeds[0]) % parts.size], parts[Int(seeds[1]) % parts.size])
  name = frames[Int(seeds[2]) % frames.size].replace("_", one.0).replace("*", other.0)
  shown = Food.all.filter(food => one.1.has(food) or other.1.has(food))
  tab = open_empty()
  start_main(tab, name)
  expect (name, ticked(tab)) == (name, shown)
  expect tab.has_text(css(".question"), "from the name") == not shown.is_empty()

  clicked = clicks.filter_map(it => it)
  for food in clicked { tab.click(css(".question label", text: food.label)) }

  ticks = ticked(tab)
  expect shown.all(food => ticks.has(food) or clicked.has(food))
  if is_confirmed {
    tab.click(if ticks.is_empty() { "None of these" } else { "Done" })
  }

  is_answered = is_confirmed or not (clicked.is_empty() or ticks.is_empty())
  expect save_and_read(tab)[0].foods == if is_answered { some(ticks) } else { none }
}

test "a tick that's taken back doesn't make an ingredient harmless" {
  tab = open_tab("/")
  start_main(tab, "tadka", is_complete: true)
  tab.click("egg")
  tab.click("egg")
  tab.click("Save")
  expect mains(tab) == "Feeds 8 of 10"
}

test "a double click doesn't answer for the next ingredient too" {
  tab = open_tab("/")
  start_main(tab, "hing, tadka")
  tab.double_click("None of these")
  expect tab.is_visible("What's in the tadka?")
}

test "a correction to the pantry is kept, even if Save comes before Done" {
  tab = open_tab("/")
  start_main(tab, "lentils", is_complete: true)
  tab.click("Change what's in lentils")
  tab.click("dairy")
  tab.paste("Ingredients", "salt,")
  tab.click("Save")
  expect mains(tab) == "Feeds 8 of 10" and tab.is_visible("Vegetarian Has dairy")
}

test "Enter doesn't turn a tortilla into a corn tortilla" {
  tab = open_tab("/")
  start_main(tab, "lentils", is_complete: true)
  tab.type("Ingredients", "tortilla")
  tab.press("enter")
  tab.click("Save")
  expect mains(tab) == "Feeds 8 of 10"
  expect tab.is_visible("Not known what's in the tortilla")
}

// Each word of a longer name brings that name up as a suggestion.
test "an ingredient is saved as it was typed, however the entry is ended" {
  set_time_limit(120s)
  var words = known_names()
    .filter(name => name.contains(" "))
    .flat_map(name => name.words().list().map(word => "{word}"))
    .sorted()
  words.dedup()
  ending = each("enter", ",", "tab")
  tab = open_empty()
  start_main(tab, "hing")
  for word in words {
    tab.type("Ingredients", word)
    tab.press(ending)
  }

  expect save_and_read(tab)[1..].map(it => it.name) == words
}

test "a suggestion is taken when it's chosen, by a click or by the arrows" {
  tab = open_empty()
  start_main(tab, "hing")
  tab.type("Ingredients", "tortilla")
  if each(true, false) {
    tab.click(role(:option, "corn tortilla"))
  } else {
    tab.press("down")
    tab.press("enter")
  }

  expect save_and_read(tab).map(it => it.name) == ["hing", "corn tortilla"]
}

test "Enter takes no suggestion for a name that's typed again, or is being corrected" {
  tab = open_tab("/")
  start_main(tab, "hing, tortilla")
  if each(true, false) { tab.press_in("Ingredients", "backspace") }
  tab.type("Ingredients", "tortill")
  tab.press("a")
  tab.press("enter")
  expect save_and_read(tab).map(it => it.name) == ["hing", "tortilla"]
}
