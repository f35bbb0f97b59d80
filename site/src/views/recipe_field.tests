import test_tabs { BrowserTab, css, role }
import ../rules/pantry { identify, known_names }
import ./picnic { mains, save_and_read, start_ann, start_first_dish, start_main }

with test_tabs

fn ann_avoiding(kind: Str) -> BrowserTab {
  tab = start_ann("")
  tab.click(kind)
  tab.click("Save")
  tab
}

fn ticked(tab: BrowserTab) -> List<Food> {
  Food.all.filter(food => tab.is_checked(role(:checkbox, food.label)))
}

test "peanut sauce has peanuts, though the host only ticks soy" {
  tab = ann_avoiding("peanuts")
  start_main(tab, "peanut sauce")
  at_first = ticked(tab)
  tab.click("soy")
  if each(true, false) { tab.click("Done") }
  tab.click("Save")
  expect mains(tab) == "Feeds 0 of 1" and tab.has_text(css(".dish"), "Has peanuts and soy")
  expect at_first == [:peanuts]
}

// Each known ingredient, kind of food and diet, with the kinds that it shows in a longer name.
fn parts_of_names() -> List<(Text, List<Food>)> {
  var parts = known_names().map(name => (name, identify(name).foods else panic("it's known")))
  for food in Food.all {
    if not known_names().has(food.label) { parts.push((food.label, [food])) }
  }

  for diet in ["vegan", "vegetarian", "pescatarian", "celiac"] { parts.push((diet, [])) }

  parts
}

const frames: List<Text> = ["_ and * mix", "Gran's _ (with *)", "_ & *: spicy!", "2 _ - *-style"]

test "an ingredient is unknown until it's answered, and then has all that its name shows" (
  seeds: [u16; 3],
  clicks: [Food?; 3],
  is_confirmed: Bool,
) {
  set_time_limit(120s)
  parts = parts_of_names().reversed()
  (one, other) = (parts[Int(seeds[0]) % parts.size], parts[Int(seeds[1]) % parts.size])
  name = frames[Int(seeds[2]) % frames.size].replace("_", one.0).replace("*", other.0)
  shown = Food.all.filter(food => one.1.has(food) or other.1.has(food))
  tab = start_first_dish(name)
  expect (name, ticked(tab)) == (name, shown)
  expect tab.has_text(css(".question"), "from the name") == not shown.is_empty()

  clicked = clicks.filter_map(it => it)
  for food in clicked { tab.click(role(:checkbox, food.label)) }

  ticks = ticked(tab)
  expect shown.all(food => ticks.has(food) or clicked.has(food))
  if is_confirmed {
    tab.click(if ticks.is_empty() { "None of these" } else { "Done" })
  }

  is_answered = is_confirmed or not (clicked.is_empty() or ticks.is_empty())
  expect save_and_read(tab)[0].foods == if is_answered { some(ticks) } else { none }
}
