// Page tests of the shapes that rules/older_sheets.stet lists.
import json
import test_tabs { css, open_tab }
import ../rules/example { example_party }
import ../rules/pantry { known_names }
import ../rules/party { Dish }
import ../rules/recipe { Ingredient, Recipe }
import ../rules/samples { guest, main_dish, party_of }
import ./steps {
  asks, correct, mains, older_sheet, open_file, open_party, open_settings, open_stored,
  save_and_read, ticked,
}

with test_tabs

test "a food that's hidden in an older sheet's entry counts once the sheet is opened" {
  (word, coverage) = each(("peanuts!", "Feeds 0 of 1"), ("i can't eat kiwi", "Covered"))
  expect mains(open_stored(older_sheet(word))) == coverage
}

test "a food that's hidden in an older sheet's entry counts if the sheet comes from a file" {
  set_time_limit(120s)
  tab = open_tab("/")
  open_file(tab, older_sheet("peanuts!"))
  expect mains(tab) == "Feeds 0 of 1"
  expect tab.count(css("main > .alert")) == 0
}

test "the host is told of unclear wording in an older sheet" {
  tab = open_stored(older_sheet("halal nuts."))
  expect tab.has_text(css("main > .alert"), "The page doesn't understand “halal”")
  tab.click("Check what Ann avoids")
  tab.click("Save")
  tab.click("Keep “halal” as a name to look for")
  tab.click("tree nuts")
  tab.click("Save")
  tab.reload()
  expect tab.count(css("main > .alert")) == 0
  expect tab.texts(css(".seat small")) == ["No peanuts, halal or nuts"]
}

test "no older sheet gives a guest an ingredient that their entry names" (seed: u16, frame: u8) {
  set_time_limit(120s)
  frames = ["_!", "severe _", "_ (severe)", "can't eat _.", "“_”", "halal:_?"]
  name = known_names()[Int(seed) % known_names().size]
  word = frames[Int(frame) % frames.size].replace("_", name)
  tab = open_stored(older_sheet(word).replace(`"rice"`, "\"{name}\""))
  expect mains(tab) == "Feeds 0 of 1"
}

test "an older sheet's sausage stays just meat, even when its dish is edited" {
  saved = older_sheet("")
    .replace(`"foods":[],"words":[""]`, `"foods":["pork"],"words":[]`)
    .replace(`"peanuts","foods":["peanuts"]`, `"sausage","foods":["meat"]`)
  tab = open_stored(saved)
  if each(false, true) {
    tab.click("Edit Pilaf")
    tab.click("Change what's in sausage")
    tab.click("Done")
    tab.click("Save")
  }

  expect tab.is_visible("No pork") and tab.texts(css(".dish .contents")) == ["Has meat"]
  expect mains(tab) == "Covered"
}

test "on an older sheet, a kind that the pantry doesn't give follows its ingredient, and no other does" {
  chocolate = Ingredient { name: "chocolate", foods: [:dairy, :tree_nuts, :soy] }
  cake = Dish {
    ..main_dish("Cake", 4),
    recipe: Recipe { ingredients: [chocolate], is_complete: true },
  }

  saved = json.encode(party_of([guest("Ann", avoids: [:tree_nuts])], [cake]))
  older = saved.replace(`,"ticked":[]`, "")
  expect not older.contains("ticked")
  tab = open_stored(older)
  tab.click("Edit Cake")
  correct(tab, "chocolate", "dark choclate")
  expect tab.is_visible("What's in the dark choclate?") and ticked(tab) == [:tree_nuts]
  correct(tab, "dark choclate", "sugar")
  expect save_and_read(tab)[0].foods == some([:tree_nuts]) and mains(tab) == "Feeds 0 of 1"
}

test "a copy of the example from before there were limits has the same asks and advice" {
  var older = json.encode(example_party())
  for field in [
    `,"limit":null`,
    `,"host_limit":null`,
    `,"largest_dish":10`,
    `,"smallest_dish":4`,
    `,"is_agreed":true`,
  ] {
    older = older.replace(field, "")
  }

  expect not ["limit", "largest", "smallest", "agreed"].any(word => older.contains(word))
  tab = open_stored(older)
  expect tab.is_visible("Example") and tab.count(css(".unagreed")) == 0
  expect tab.texts(css(".hungry span"))
    == ["Ben", "Priya", "Tom"].map(name => "{name} could bring:")
  var unrounded = example_party()
  unrounded.smallest_dish = 1
  cards = tab.texts(css(".ask"))
  expect cards == open_party(unrounded).texts(css(".ask"))
}

test "an older sheet's asks aren't rounded up until it's given a smallest dish, which it keeps" {
  set_time_limit(120s)
  tab = open_stored(json.encode(example_party()).replace(`,"smallest_dish":4`, ""))
  expect asks(tab) == ["A vegan main for 2", "A side for 3", "A vegan dessert for 1"]
  open_settings(tab)
  expect tab.value("Smallest dish to ask for") == "1"
  tab.type("Smallest dish to ask for", "5")
  tab.click("Save")
  rounded: List<Text> = ["A vegan main for 5", "A side for 5", "A vegan dessert for 5"]
  expect tab.texts(css(".ask h3")) == rounded
  tab.reload()
  expect tab.texts(css(".ask h3")) == rounded
  tab.click("More")
  tab.click("Save to a file")
  saved = tab.downloads()[0]
  other = open_tab("/", browser: "phone")
  open_file(other, saved.body, name: saved.name)
  expect other.texts(css(".ask h3")) == rounded
}
