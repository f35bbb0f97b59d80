import test_tabs { css }
import ../rules/pantry { identify, known_names }
import ./steps { mains, open_empty, open_with_ann_avoiding, save_and_read, start_main, ticked }

with test_tabs

test "peanut sauce has peanuts, though the host only ticks soy" {
  tab = open_with_ann_avoiding("peanuts")
  start_main(tab, "peanut sauce, rice", is_complete: true)
  at_first = ticked(tab)
  tab.click("soy")
  if each(true, false) { tab.click("Done") }
  tab.click("Save")
  expect mains(tab) == "Feeds 0 of 1" and tab.has_text(css(".dish"), "Has peanuts and soy")
  expect at_first == [:peanuts]
}

test "ticks that come from the name aren't an answer until they're confirmed" {
  tab = open_with_ann_avoiding("sesame")
  start_main(tab, "peanut sauce, rice", is_complete: true)
  expect tab.has_text(css(".question"), "Ticked from the name to start with: peanuts.")
  tab.click("Save")
  expect tab.is_visible("Not known what's in the peanut sauce") and mains(tab) == "Feeds 0 of 1"
  tab.click("Edit Dal")
  expect ticked(tab) == [:peanuts]
  tab.click("Done")
  tab.click("Save")
  expect mains(tab) == "Covered"
}

test "a host who unticks a kind is believed, and the next question has its own ticks" {
  tab = open_empty()
  start_main(tab, "vegan butter, herb butter")
  tab.click("dairy")
  tab.click("None of these")
  expect tab.is_visible("What's in the herb butter?") and ticked(tab) == [:dairy]
  tab.click("Change what's in vegan butter")
  expect ticked(tab) == [] and not tab.has_text(css(".question"), "from the name")
  expect save_and_read(tab).map(it => it.foods) == [some([]), none]
}

test "an ingredient that's removed and entered again starts from its name again" {
  tab = open_empty()
  start_main(tab, "peanut sauce")
  tab.click("peanuts")
  tab.click("Remove: peanut sauce")
  tab.paste("Ingredients", "peanut sauce,")
  expect ticked(tab) == [:peanuts]
}

test "the pantry knows tomatoes as a plural, but the host is asked about hummuses" {
  tab = open_empty()
  start_main(tab, "hummuses, tomatoes")
  expect tab.is_visible("What's in the hummuses?")
  tab.click("None of these")
  expect tab.count(css(".question")) == 0
}

test "a sausage that's ticked as meat has pork, unless the host unticks that" {
  tab = open_with_ann_avoiding("pork")
  start_main(tab, "sausage, rice", is_complete: true)
  expect ticked(tab) == []
  tab.click("meat")
  with_meat = ticked(tab)
  (unticks_pork, coverage) = each((false, "Feeds 0 of 1"), (true, "Covered"))
  if unticks_pork { tab.click("pork") }
  tab.click("Done")
  tab.click("Save")
  expect mains(tab) == coverage and with_meat == [:meat, :pork, :beef]
  tab.reload()
  expect mains(tab) == coverage
}

test "whatever was ticked before, ticking meat names a meat, and no other click changes two kinds" {
  set_time_limit(120s)
  kinds = [Food.meat, :pork, :beef, :soy]
  tab = open_empty()
  start_main(tab, each("sausage", "chicken stock", "meat sauce", "bacon bits"))
  for _ in 0..2 {
    (food, before) = (kinds[each(0..kinds.size)], ticked(tab))
    tab.click(css(".question label", text: food.label))
    after = ticked(tab)
    changed = Food.all.filter(it => before.has(it) != after.has(it))
    is_any_meat = food == :meat and not before.any(it => it is :meat | :pork | :beef)
    expected: List<Food> = if is_any_meat { [:meat, :pork, :beef] } else { [food] }
    expect changed == expected
  }
}

// Each known ingredient, kind of food and diet, with the kinds that it shows in a longer name.
fn parts_of_names() -> List<(Text, List<Food>)> {
  var parts = known_names().map(name => (name, identify(name).foods else panic("it's known")))
  for food in Food.all {
    kinds: List<Food> = if food == :meat { [:meat, :pork, :beef] } else { [food] }
    if not known_names().has(food.label) { parts.push((food.label, kinds)) }
  }

  for diet in ["vegan", "vegetarian", "pescatarian", "celiac"] { parts.push((diet, [])) }

  parts
}

const frames: List<Text> = ["_ and * mix", "Gran's _ (with *)", "_ & *: spicy!", "2 _ - *-style"]

test "an ingredient is unknown until it's answered, and then has all that its name shows" (
  seeds: [u16; 3],
  clicks: [Food?; 3],
  is_confirmed: Bool,
) {
  set_time_limit(120s)
  parts = parts_of_names().reversed()
  (one, other) = (parts[Int(seeds[0]) % parts.size], parts[Int(seeds[1]) % parts.size])
  name = frames[Int(seeds[2]) % frames.size].replace("_", one.0).replace("*", other.0)
  shown = Food.all.filter(food => one.1.has(food) or other.1.has(food))
  tab = open_empty()
  start_main(tab, name)
  expect (name, ticked(tab)) == (name, shown)
  expect tab.has_text(css(".question"), "from the name") == not shown.is_empty()

  clicked = clicks.filter_map(it => it)
  for food in clicked { tab.click(css(".question label", text: food.label)) }

  ticks = ticked(tab)
  expect shown.all(food => ticks.has(food) or clicked.has(food))
  if is_confirmed {
    tab.click(if ticks.is_empty() { "None of these" } else { "Done" })
  }

  is_answered = is_confirmed or not (clicked.is_empty() or ticks.is_empty())
  expect save_and_read(tab)[0].foods == if is_answered { some(ticks) } else { none }
}
