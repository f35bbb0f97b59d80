import test_tabs { BrowserTab, css, open_tab, role }
import ./steps { add_main, edit_guest, mains, mains_with, start_ann, start_main, ticked }

with test_tabs

test "a word to avoid counts even if Enter wasn't pressed after it" {
  tab = open_tab("/")
  tab.click("Add a guest")
  tab.type("Name", "Noor")
  tab.type("Anything else to avoid", "Cucumbers")
  tab.click("Save")
  expect tab.is_visible("Noor's plate: no side")
}

test "typing milk ticks dairy" {
  tab = open_tab("/")
  tab.click("Add a guest")
  tab.type("Anything else to avoid", each("milk", "Milk allergy"))
  tab.press("enter")
  expect tab.is_checked("dairy")
}

test "punctuation doesn't hide a food" {
  (entry, ingredient) = each(("No peanuts!", "peanuts"), ("No nuts.", "walnuts"))
  tab = start_ann(entry)
  tab.press("enter")
  expect tab.is_checked(role(:checkbox, "peanuts"))
  tab.click("Save")
  expect tab.count(css("dialog")) == 0
  expect mains_with(tab, ingredient) == "Feeds 0 of 1"
}

test "the words around a food don't hide it" {
  tab = start_ann(each("severe kiwi allergy", "kiwi (severe)"))
  tab.click("Save")
  expect mains_with(tab, "kiwi") == "Feeds 0 of 1"
  expect mains_with(tab, "mango") == "Covered"
}

test "a food that's named in a sentence is kept out of the ideas too" {
  tab = start_ann("can't eat tomatoes")

  // A vegan's first idea would otherwise be chana masala, which has tomatoes.
  (diet, ideas) = each(
    ("Omnivore", ["Lemon roast chicken", "Spinach frittata", "Another…"]),
    ("Vegan", ["Sesame tofu noodles", "Squash and lentil bake", "Another…"]),
  )
  tab.click(diet)
  tab.click("Save")
  add_main(tab, "tomato paste")
  expect mains(tab) == "Feeds 0 of 1"
  expect tab.texts(css("[data-course=main] .ideas button")).join(", ") == ideas.join(", ")
}

test "a longer name wins over its parts" {
  tab = start_ann("No coconut milk!")
  tab.press("enter")
  expect not tab.is_checked("dairy")
  tab.click("Save")
  expect mains_with(tab, "butter") == "Covered"
  expect mains_with(tab, "coconut milk") == "Feeds 0 of 1"
}

test "a pasted dash or line break doesn't turn soy and milk into soy milk" {
  tab = start_ann("")
  tab.paste("Anything else to avoid", each("soy \u{2212} milk", "soy\u{b}milk"))
  tab.click("Save")
  expect mains_with(tab, "butter") == "Feeds 0 of 1"
}

test "a guest who avoids cilantro isn't served fresh coriander" {
  tab = start_ann("cilantro")
  tab.click("Save")
  expect mains_with(tab, "fresh coriander") == "Feeds 0 of 1"
  expect mains_with(tab, "parsley") == "Covered"
}

test "a name finds its plural, and a plural its singular, in an ingredient that the host answered for" {
  (entry, ingredient, coverage) = each(
    ("bay leaf", "2 bay leaves", "Feeds 0 of 1"),
    ("bay leaf", "crushed bay leaves", "Feeds 0 of 1"),
    ("curry leaf", "curry leaves", "Feeds 0 of 1"),
    ("octopuses", "octopus", "Feeds 0 of 1"),
    ("limes", "lima beans", "Covered"),
  )
  tab = start_ann(entry)
  tab.press("enter")
  if entry is "curry leaf" | "octopuses" { tab.click("Keep “{entry}” as a name to look for") }
  tab.click("Save")
  expect mains_with(tab, ingredient) == coverage
}

test "a kept name finds its regular singular, but no irregular plural, nor one in mid-name" {
  (entry, ingredient, coverage) = each(
    ("hummuses", "hummus", "Feeds 0 of 1"),
    ("roses", "prosciutto", "Feeds 0 of 1"),
    ("goose", "geese", "Covered"),
    ("heart of palm", "hearts of palm", "Covered"),
  )
  tab = start_ann(entry)
  tab.press("enter")
  expect questions(tab) == ["The page doesn't understand “{entry}”."]
  tab.click("Keep “{entry}” as a name to look for")
  tab.click("Save")
  expect mains_with(tab, ingredient) == coverage
}

test "a typed diet or gluten isn't looked for in an ingredient's name" {
  (entry, safe, kind, unsafe) = each(
    ("vegan", "vegan butter", "dairy", "butter"),
    ("gluten", "gluten-free flour", "gluten", "flour"),
  )
  tab = start_ann(entry)
  tab.click("Save")
  expect mains_with(tab, unsafe) == "Feeds 0 of 1"
  start_main(tab, "{safe}, rice", is_complete: true)
  tab.click(role(:checkbox, kind))
  tab.click("None of these")
  tab.click("Save")
  expect mains(tab) == "Covered"
}

test "a nut allergy passes nutmeg, unless the dish says that it has nuts" {
  tab = start_ann("nut allergy")
  tab.click("Save")
  for safe in ["nutmeg", "butternut squash", "coconut milk"] {
    expect mains_with(tab, safe) == "Covered"
  }

  for nutty in ["walnuts", "nutty granola"] { expect mains_with(tab, nutty) == "Feeds 0 of 1" }

  start_main(tab, "nutmeg, rice", is_complete: true)
  tab.click("Change what's in nutmeg")
  tab.click("tree nuts")
  tab.click("Save")
  expect mains(tab) == "Feeds 0 of 1"
}

test "a nut allergy reads as peanuts and tree nuts, at the table, in asks and in requests" {
  tab = start_ann("nut allergy")
  tab.click("Save")
  add_main(tab, "nutmeg")
  expect tab.texts(css(".seat small")) == ["No peanuts or tree nuts"]
  expect tab.is_visible("A starter without peanuts or tree nuts for 4")
  tab.click("Requests")
  expect tab.screen().contains("A side without peanuts or tree nuts for 4,")
  expect tab.screen().contains("free of peanuts and tree nuts, for Ann.")
}

test "an egg allergy passes eggplant, but not eggnog" {
  tab = start_ann("egg allergy")
  tab.click("Save")
  expect mains_with(tab, "eggplant") == "Covered"
  expect mains_with(tab, "eggnog") == "Feeds 0 of 1"
}

fn questions(tab: BrowserTab) -> List<Text> { tab.texts(css(".question strong")) }

test "a guest isn't saved with wording that the page doesn't understand" {
  tab = start_ann("penuts")
  tab.click(each("Save", "Save and add another"))
  expect questions(tab) == ["The page doesn't understand “penuts”."]
  for advice in [
    "only be looked for in ingredients' names",
    "Tick kinds of food",
    "name the ingredients",
  ] {
    expect tab.has_text(css(".question"), advice)
  }

  tab.click("Save")
  tab.press("enter")
  tab.press_in("Anything else to avoid", "enter")
  tab.press_in("Name", "enter")
  expect questions(tab).size == 1 and tab.count(css(".seat")) == 0
  tab.click("Remove “penuts”")
  tab.click("peanuts")
  tab.click("Save")
  expect tab.texts(css(".seat small")) == ["No peanuts"]
  expect mains_with(tab, "peanuts") == "Feeds 0 of 1"
}

test "the known part of an entry counts while the rest is asked about" {
  tab = start_ann("halal no nuts")
  tab.press("enter")
  expect tab.is_checked("peanuts") and tab.is_checked("tree nuts")
  expect questions(tab) == ["The page doesn't understand “halal”."]
  tab.click("Remove “halal”")
  tab.click("pork")
  tab.click("Save")
  expect mains_with(tab, "bacon") == "Feeds 0 of 1"
  expect mains_with(tab, "walnuts") == "Feeds 0 of 1"
}

test "a kept name is looked for, and isn't asked about again" {
  tab = start_ann("kiwi and salak")
  tab.press("enter")
  expect questions(tab) == ["The page doesn't understand “salak”."]
  tab.click("Keep “salak” as a name to look for")
  tab.click("Save")
  add_main(tab, "salak jam")
  expect mains(tab) == "Feeds 0 of 1"
  tab.reload()
  tab.click(css(".seat strong", text: "Ann"))
  expect tab.is_visible("Dal: has salak jam")
  tab.click("Edit guest")
  tab.type("Arrives", "18:45")
  tab.type("Anything else to avoid", each("", "figs", "No Salak!"))
  tab.click("Save")
  expect tab.count(css("dialog")) == 0 and mains(tab) == "Feeds 0 of 1"
}

table Phrase    | typed: Str    | unclear: Str? {
  kiwi          | "Kiwi"        | none
  nuts          | "no nuts"     | none
  filler        | "allergy"     | none
  typo          | "penuts"      | "penuts"
  initials      | "GF"          | "gf"
  two_words     | "citrus peel" | "citrus peel"
  beside_a_food | "raw onion"   | "raw"
  other_script  | "花生"        | "花生"
  picture       | "🥜"          | "🥜"
}

type Move = enter(Phrase, Phrase) | keep(Phrase) | remove(Phrase) | save

test "unclear wording is asked about until it's kept or removed, and holds the guest back" (
  first: Phrase,
  moves: [Move; 6],
) {
  set_time_limit(120s)
  tab = start_ann("")
  var waiting = List<Text>(), kept = List<Text>()
  opening: List<Move> = [:enter(first, :filler)]
  for move in opening + moves[..] {
    match move {
      :enter(one, other) => {
        tab.type("Anything else to avoid", "{one.typed} ({other.typed})")
        tab.press("enter")
        for phrase in [one, other] {
          word = phrase.unclear else continue
          if not (waiting + kept).has(word) { waiting.push(word) }
        }
      }
      :keep(phrase) | :remove(phrase) => {
        word = phrase.unclear else continue
        if not waiting.has(word) { continue }
        waiting.retain(other => other != word)
        if move is :keep(_) {
          tab.click("Keep “{word}” as a name to look for")
          kept.push(word)
        } else {
          tab.click("Remove “{word}”")
        }
      }
      :save => {
        tab.click("Save")
        if waiting.is_empty() {
          expect tab.count(css(".seat")) == 1 and kept.all(word => tab.has_text(css(".seat"), word))
          return
        }
      }
    }

    expect tab.count(css(".seat")) == 0
    expect questions(tab) == waiting.map(word => "The page doesn't understand “{word}”.")
  }
}

test "a kind stays unticked while the host goes on with the entries" {
  tab = start_ann("No walnuts! Halal")
  tab.click("Save")
  tab.click("tree nuts")
  tab.type("Anything else to avoid", "salak")
  tab.press("enter")
  tab.click("Remove “halal”")
  expect tab.is_visible("Not saved yet. First remove or keep “salak”.")
  tab.click("Keep “salak” as a name to look for")
  expect tab.count(css("form .alert")) == 0
  tab.click("Save")
  expect mains_with(tab, "almonds") == "Covered"
  expect mains_with(tab, "walnuts") == "Feeds 0 of 1"
}

test "a double click answers no question but the one that it began on" {
  set_time_limit(120s)
  tab = start_ann("halal/citrus/penuts")
  tab.resize(each(360, 1200), 900)
  tab.double_click("Save")
  expect questions(tab).size == 3
  tab.double_click("Remove “halal”")
  tab.double_click("Keep “citrus” as a name to look for")
  expect questions(tab) == ["The page doesn't understand “penuts”."]
  expect not tab.overflows_horizontally(css("dialog"))
}

// Ann's gluten has been entered and then unticked.
fn ann_with_gluten_unticked() -> BrowserTab {
  tab = start_ann("gluten")
  tab.press("enter")
  tab.click(role(:checkbox, "gluten"))
  tab
}

test "a word that's entered again ticks its kind again, and another word doesn't" {
  tab = ann_with_gluten_unticked()
  (entry, coverage) =
    each(("kiwi", "Covered"), ("gluten", "Feeds 0 of 1"), ("no gluten", "Feeds 0 of 1"))
  tab.type("Anything else to avoid", entry)
  if each(true, false) { tab.press("enter") }
  tab.click("Save")
  expect mains_with(tab, "flour") == coverage
  edit_guest(tab, "Ann")
  expect tab.is_checked(role(:checkbox, "gluten")) == (entry != "kiwi")
  expect tab.count(role(:button, "Remove: gluten")) == 1
}

test "a listed word that's clicked and left as it is ticks its kind again, unless Escape ends that" {
  tab = ann_with_gluten_unticked()
  tab.click(css(".chip > :first-child"))
  is_escaped = each(false, true)
  if is_escaped { tab.press("escape") } else { tab.click("Name") }
  expect tab.is_checked(role(:checkbox, "gluten")) == not is_escaped
  tab.click("Save")
  expect mains_with(tab, "flour") == if is_escaped { "Covered" } else { "Feeds 0 of 1" }
}

type Ending =
  | enter
  | tab
  | comma
  | semicolon
  | click_away
  | paste
  | paste_the_rest
  | correct_another

test "however a listed word is entered, it ticks its own kinds and no others" {
  set_time_limit(120s)
  (field, ending) = ("Anything else to avoid", Ending.all[each(0..Ending.all.size)])
  tab = start_ann("gluten, milk, kiwi,")
  for entry in ["gluten", "  No GLUTEN! "] {
    for kind in ticked(tab) { tab.click(role(:checkbox, kind.label)) }
    if ending == :correct_another { tab.press_in(field, "backspace") }
    if ending is not :paste | :paste_the_rest { tab.type(field, entry) }
    expect ticked(tab) == []
    match ending {
      :enter | :correct_another => tab.press("enter")
      :tab => tab.press("tab")
      :comma => tab.press(",")
      :semicolon => tab.press(";")
      :click_away => tab.click("Name")
      :paste => tab.paste(field, "kiwi, {entry}\n")
      :paste_the_rest => {
        tab.type(field, entry[..3])
        tab.paste(field, "{entry[3..]},")
      }
    }

    expect ticked(tab) == [:gluten] and tab.count(role(:button, "Remove: gluten")) == 1
    tab.paste(field, "figs,")
  }
}

test "a kind stays unticked through all that isn't the entering of its word" {
  (field, tab) = ("Anything else to avoid", ann_with_gluten_unticked())
  match each(0..5) {
    0 => {
      tab.press_in(field, "backspace")
      tab.press("escape")
    }
    1 => {
      tab.type(field, "gluten")
      tab.type(field, "")
    }
    2 => {
      tab.type(field, "gluten")
      tab.press("ctrl+a")
      tab.press("backspace")
    }
    3 => {
      tab.paste(field, "gluten")
      tab.type(field, "figs")
    }
    else => {
      tab.paste(field, "kiwi,")
      tab.click("Remove: kiwi")
    }
  }

  tab.click("Save")
  edit_guest(tab, "Ann")
  expect ticked(tab) == [] and tab.count(role(:button, "Remove: gluten")) == 1
}

test "an answer about wording that's being corrected isn't taken for the next wording's" {
  set_time_limit(120s)
  tab = start_ann("penuts, halal,")
  tab.click(css(".chip:first-child > :first-child"))
  tab.type("Anything else to avoid", "peanuts")
  answer = each("Keep “penuts” as a name to look for", "Remove “penuts”")
  tab.hover(answer)
  tab.pointer_down()
  tab.pointer_up()
  expect questions(tab) == ["The page doesn't understand “halal”."] and ticked(tab) == [:peanuts]
}
