// What becomes of the host's ticks and answers when an ingredient's name is corrected.
import test_tabs { BrowserTab, css, open_tab, role }
import ../rules/food { Food }
import ../rules/pantry { identify }
import ./steps {
  Pointer, correct, mains, open_empty, open_with_ann_avoiding, press_with, retype, save_and_read,
  start_main, ticked,
}

with test_tabs

fn add_nuts(tab: BrowserTab, name: Str) {
  tab.click("Change what's in {name}")
  tab.click(role(:checkbox, "tree nuts"))
  tab.click("Done")
}

test "the nuts that the host ticked stay when Backspace corrects chocolate to dark chocolate" {
  tab = open_tab("/")
  start_main(tab, "chocolate", is_complete: true)
  tab.click("Change what's in chocolate")
  tab.click("tree nuts")
  tab.click("Done")
  tab.press_in("Ingredients", "backspace")
  tab.type("Ingredients", "dark chocolate")
  tab.press("enter")
  expect tab.texts(css(".audience")) == ["Doesn't suit Priya, Jonas and Sam."]
}

test "the nuts that the host ticked outlast a typo and its mending" {
  tab = open_with_ann_avoiding("tree nuts")
  start_main(tab, "chocolate", is_complete: true)
  add_nuts(tab, "chocolate")
  correct(tab, "chocolate", "dark choclate")
  expect tab.is_visible("What's in the dark choclate?") and ticked(tab) == [:tree_nuts]
  correct(tab, "dark choclate", "dark chocolate")
  expect save_and_read(tab)[0].foods == some([:dairy, :tree_nuts, :soy])
  expect mains(tab) == "Feeds 0 of 1"
}

test "ticked kinds move to an ingredient that's listed already, if the name is corrected to that" {
  tab = open_with_ann_avoiding("tree nuts")
  start_main(tab, "chocolate, choclate", is_complete: true)
  add_nuts(tab, "choclate")
  correct(tab, "choclate", "chocolate")
  expect save_and_read(tab).map(it => it.foods) == [some([:dairy, :tree_nuts, :soy])]
  expect mains(tab) == "Feeds 0 of 1"
}

test "ticked kinds are dropped along with an ingredient that's removed" {
  tab = open_with_ann_avoiding("tree nuts")
  start_main(tab, "chocolate", is_complete: true)
  add_nuts(tab, "chocolate")
  tab.click("Remove: chocolate")
  tab.type("Ingredients", "dark chocolate")
  tab.press("enter")
  expect save_and_read(tab)[0].foods == some([:dairy, :soy])
  expect mains(tab) == "Covered"
}

test "ticked kinds go to the first of several names that are typed in its place, and to all that are pasted" {
  tab = open_with_ann_avoiding("tree nuts")
  start_main(tab, "chocolate", is_complete: true)
  add_nuts(tab, "chocolate")
  is_pasted = each(false, true)
  if is_pasted {
    retype(tab, "chocolate", "")
    tab.paste("Ingredients", "sugar, salt,")
  } else {
    retype(tab, "chocolate", "sugar")
    tab.press(",")
    tab.type("Ingredients", "salt")
    tab.press("enter")
  }

  [sugar, salt] = save_and_read(tab) else panic("there are two ingredients")
  expect sugar.name == "sugar" and sugar.foods == some([:tree_nuts])
  expect salt.name == "salt" and salt.foods == if is_pasted { sugar.foods } else { some([]) }
}

// Unknown, known, known to have nuts, listed and known, and listed and unknown.
const corrections: List<Text> = ["choclate", "dark chocolate", "almond", "rice", "pesto"]

fn expect_nuts_in(tab: BrowserTab, name: Str) {
  tab.click("Change what's in {name}")
  expect (name, ticked(tab).has(:tree_nuts)) == (name, true)
}

test "a ticked kind follows its ingredient through any corrections, and goes to no other" {
  set_time_limit(120s)
  tab = open_empty()
  start_main(tab, "salt, rice, pesto, chocolate")
  add_nuts(tab, "chocolate")
  (first, second) = (corrections[each(0..corrections.size)], corrections[each(0..corrections.size)])
  correct(tab, "chocolate", first)
  if each(false, true) {
    tab.click("Save")
    tab.click("Edit Dal")
  }

  correct(tab, first, second)
  expect_nuts_in(tab, second)
  correct(tab, second, "sugar")
  for it in save_and_read(tab) {
    expect (it.name, it.contains(:tree_nuts)) == (it.name, it.name == "sugar")
  }
}

test "a ticked kind follows however the correction is entered, and outlasts the question that was open" {
  set_time_limit(120s)
  name = each("rice", "pesto", "choclate")
  tab = open_empty()
  start_main(tab, "rice, pesto, chocolate")
  add_nuts(tab, "chocolate")
  tab.click("Change what's in {if name == "choclate" { "pesto" } else { name }}")
  ending = each("enter", "tab", ",", "click", "paste")
  retype(tab, "chocolate", if ending == "paste" { "" } else { " {name} " })
  match ending {
    "click" => tab.click("Name")
    "paste" => tab.paste("Ingredients", "{name},")
    else => tab.press(ending)
  }

  if name == "choclate" { expect_nuts_in(tab, name) }
  tab.click("Done")
  nutty = save_and_read(tab).filter(it => it.contains(:tree_nuts))
  expect nutty.map(it => it.name) == [name]
}

test "a kind that's unticked, or whose ingredient is removed, goes to no later name" {
  tab = open_empty()
  start_main(tab, "rice, chocolate")
  add_nuts(tab, "chocolate")
  match each(0..4) {
    0 => {
      correct(tab, "chocolate", "choclate")
      tab.click(role(:checkbox, "tree nuts"))
      correct(tab, "choclate", "sugar")
    }
    1 => correct(tab, "chocolate", "")
    2 => {
      tab.type("Ingredients", "rice")
      tab.click("Remove: chocolate")
    }
    else => {
      tab.type("Ingredients", "sugar")
      tab.click("Remove: chocolate")
    }
  }

  tab.paste("Ingredients", "rice, sugar,")
  expect save_and_read(tab).map(it => it.foods) == [some([]), some([])]
}

test "a kind that the host ticked is theirs, even where the pantry had it too" {
  tab = open_empty()
  start_main(tab, "butter")
  tab.click("Change what's in butter")
  for _ in 0..2 { tab.click(role(:checkbox, "dairy")) }
  correct(tab, "butter", "olive oil")
  expect save_and_read(tab)[0].foods == some([:dairy])
}

test "an answer that's given during a correction isn't taken for the next ingredient's" {
  set_time_limit(120s)
  (typo, name, answer, kinds) = each(
    ("tumeric", "turmeric", "None of these", ""),
    ("parmasan", "parmesan", "dairy", "rennet dairy"),
    ("parmasan", "parmesan", "None of these", "rennet dairy"),
  )
  tab = open_with_ann_avoiding("tree nuts")
  start_main(tab, "rice, {typo}, pesto", is_complete: true)
  retype(tab, typo, name)
  press_with(tab, each(Pointer.mouse, :finger), answer)
  [_, corrected, pesto] = save_and_read(tab) else panic("there are three ingredients")
  expect pesto.foods is none and mains(tab) == "Feeds 0 of 1"
  expect not tab.has_text(css(".dish"), "Vegan")
  expect corrected.name == name and corrected.foods?.map(it => "{it.name}").join(" ") == kinds
}

test "a kind that's ticked during a correction ends up on that ingredient" {
  set_time_limit(120s)
  tab = open_with_ann_avoiding("tree nuts")
  start_main(tab, "chocolate, sugar", is_complete: true)
  tab.click("Change what's in chocolate")
  retype(tab, "chocolate", "dark chocolate")
  press_with(tab, each(Pointer.mouse, :finger), "tree nuts")
  expect ticked(tab) == [:dairy, :tree_nuts, :soy]
  expect save_and_read(tab)[0].foods == some([:dairy, :tree_nuts, :soy])
}

// `heir` is what the tumeric, which the host is asked about, is called afterward.
table Typing         | from: Str | to: Str   | heir: Str {
  known              | "tumeric" | "butter"  | "butter"
  unknown            | "tumeric" | "tadka"   | "tadka"
  listed             | "tumeric" | "salt"    | "salt"
  listed_and_unknown | "tumeric" | "pesto"   | "pesto"
  nothing            | "tumeric" | ""        | ""
  the_same           | "tumeric" | "tumeric" | "tumeric"
  an_earlier_one     | "salt"    | "slat"    | "tumeric"
}

test "whatever is being corrected, an answer counts for just the ingredient that was asked about" {
  set_time_limit(120s)
  typing = Typing.all[each(0..Typing.all.size)]
  (pointer, target, ticks_nuts) = each(
    (Pointer.mouse, "None of these", false),
    (Pointer.mouse, role(:checkbox, "tree nuts"), true),
    (Pointer.finger, css(".question label", text: "tree nuts"), true),
  )
  tab = open_empty()
  start_main(tab, each("salt, tumeric", "salt, tumeric, pesto"))
  retype(tab, typing.from, typing.to)
  press_with(tab, pointer, target)
  if ticks_nuts and typing != :nothing {
    expect tab.is_visible("What's in the {typing.heir}?") and ticked(tab).has(:tree_nuts)
  }

  for it in save_and_read(tab) {
    typical = identify(it.name)
    has_nuts = ticks_nuts and it.name == typing.heir
    kinds = Food.all.filter(food => typical.contains(food) or (has_nuts and food == :tree_nuts))
    is_known = typical.foods is not none or it.name == "tumeric"
    expect (it.name, it.foods) == (it.name, if is_known { some(kinds) } else { none })
  }
}

test "a kind that's unticked during a correction goes, unless the pantry gives it to the new name" {
  tab = open_empty()
  start_main(tab, "chocolate")
  add_nuts(tab, "chocolate")
  tab.click("Change what's in chocolate")
  retype(tab, "chocolate", "dark chocolate")
  box = each("tree nuts", "dairy")
  left: List<Food> = if box == "dairy" { [:dairy, :tree_nuts, :soy] } else { [:dairy, :soy] }
  tab.click(role(:checkbox, box))
  expect ticked(tab) == left
  expect save_and_read(tab)[0].foods == some(left)
}

test "a press that answers nothing has no say in a later answer" {
  tab = open_empty()
  start_main(tab, "tumeric, pesto")
  retype(tab, "tumeric", "turmeric")
  tab.click(css(".question legend"))
  correct(tab, "turmeric", "salt")
  expect tab.is_visible("What's in the pesto?")
  tab.press_in(role(:checkbox, "tree nuts"), "space")
  expect save_and_read(tab).map(it => it.foods) == [some([]), some([:tree_nuts])]
}
