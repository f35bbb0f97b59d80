import test_tabs { BrowserTab, css, open_tab }
import ./rules/pantry { known_names }
import ./views/steps { edit_guest, mains, open_file, open_stored, stored_sheet }

with test_tabs

fn remove_guest(tab: BrowserTab, name: Str) {
  edit_guest(tab, name)
  tab.click("Remove")
}

test "a removed guest takes their dish along, and Undo brings both back" {
  tab = open_tab("/")
  expect tab.is_disabled("Undo")
  remove_guest(tab, "Tom")
  expect tab.is_visible("Removed Tom and their Lasagna.")
    and not tab.has_text(css(".courses"), "Lasagna")
  tab.click("Undo that")
  expect tab.has_text(css(".courses"), "Lasagna") and tab.count(css(".seat")) == 10
  tab.click("Redo")
  expect tab.count(css(".seat")) == 9
  tab.press("ctrl+z")
  expect tab.count(css(".seat")) == 10
}

test "an offer to undo goes once something else has changed" {
  tab = open_tab("/")
  remove_guest(tab, "Ben")
  expect tab.is_visible("Removed Ben.") and tab.is_visible("Undo that")
  tab.click("Add a guest")
  tab.type("Name", "Noor")
  tab.click("Save")
  expect not tab.is_visible("Undo that")
}

test "opening a file of the very same sheet doesn't offer to undo an earlier change" {
  set_time_limit(120s)
  tab = open_tab("/")
  tab.click("Add a guest")
  tab.type("Name", "Noor")
  tab.click("Save")
  open_file(tab, stored_sheet(tab))
  expect tab.is_visible("Opened Harvest supper.") and not tab.is_visible("Undo that")
}

type Move = drop_guest | drop_dish | stretch | delay | open_another | open_the_same

test "a move that changes the sheet offers to undo just that, and no other move offers to" {
  set_time_limit(120s)
  tab = open_tab("/")
  remove_guest(tab, "Rosa")
  before = stored_sheet(tab)
  match Move.all[each(0..Move.all.size)] {
    :drop_guest => remove_guest(tab, "Tom")
    :drop_dish => {
      tab.click("Edit Pavlova")
      tab.click("Remove")
    }
    :stretch => tab.click(css(".remedy", showing: "Green salad"))
    :delay => tab.click(css(".remedy", showing: "serve sides"))
    :open_another => open_file(tab, older_sheet("kiwi"))
    :open_the_same => open_file(tab, before)
  }

  expect tab.is_visible("Undo that") == (stored_sheet(tab) != before)
  if tab.is_visible("Undo that") { tab.click("Undo that") }
  expect stored_sheet(tab) == before
}

test "two tabs keep each other's work" {
  (first, second) = (open_tab("/"), open_tab("/"))
  first.click("Add a guest")
  first.type("Name", "Noor")
  remove_guest(second, "Tom")
  first.click("Save")
  expect second.is_visible("Noor") and not first.is_visible("Tom")
  expect second.is_disabled("Undo") and not second.is_visible("Undo that")
}

test "a form that was left open doesn't erase an allergy that another tab has saved" {
  (first, second) = (open_tab("/"), open_tab("/"))
  edit_guest(first, "Tom")
  edit_guest(second, "Tom")
  second.click("sesame")
  second.click("Save")
  first.type("Arrives", "18:05")
  first.click("Save")
  expect second.texts(css(".seat small"))[1] == "No sesame"
}

// Something that each form can change, and how that looks in storage.
table Form | field: Str | typed: Str | saved: Str {
  tom      | "Arrives"  | "18:31"    | "1111"
  ben      | "Arrives"  | "18:32"    | "1112"
  lasagna  | "Servings" | "777"      | "777"
  pavlova  | "Servings" | "888"      | "888"
  potluck  | "Mains at" | "19:01"    | "1141"
}

fn open_form(tab: BrowserTab, form: Form) {
  match form {
    :tom => edit_guest(tab, "Tom")
    :ben => edit_guest(tab, "Ben")
    :lasagna => tab.click("Edit Lasagna")
    :pavlova => tab.click("Edit Pavlova")
    :potluck => tab.click("Starters are at 6:30 pm. Change the times")
  }
}

test "whichever two forms are open, the later Save keeps both changes or says why it can't" {
  set_time_limit(120s)
  (mine, theirs) = (each(Form.tom, :lasagna, :potluck), Form.all[each(0..Form.all.size)])
  (first, second) = (open_tab("/"), open_tab("/"))
  open_form(first, mine)
  open_form(second, theirs)
  first.type("Name", "Renamed")
  second.type(theirs.field, theirs.typed)
  second.click("Save")
  first.click("Save")

  saved = stored_sheet(first)
  expect saved.contains(theirs.saved)
  expect saved.contains("Renamed") == (mine != theirs)
  expect first.screen().contains("has been changed since you opened it") == (mine == theirs)
}

fn entries(form: Form) -> List<(Text, Text?)> {
  match form {
    :tom | :ben => [
      ("Name", "Tim"),
      ("Arrives", "19:00"),
      ("Vegan", none),
      ("soy", none),
      ("Anything else to avoid", "kiwi,"),
      ("Most servings to cook", "lots"),
    ]
    :lasagna | :pavlova => [
      ("Name", "Pie"),
      ("Servings", "3"),
      ("Course", "Sides"),
      ("Ingredients", "salt,"),
      ("That's everything in it", none),
    ]
    :potluck => [
      ("Name", "Picnic"),
      ("Sides at", "19:10"),
      ("Smallest dish to ask for", "2"),
      ("Largest dish to ask for", "12"),
      ("Most the host will cook", "0"),
    ]
  }
}

test "Escape and a reload ask before losing any entry in any form" {
  set_time_limit(120s)
  form = each(Form.tom, :lasagna, :potluck)
  (field, typed) = entries(form)[each(0..entries(form).size)]
  tab = open_tab("/")
  open_form(tab, form)
  if typed is some(text) { tab.type(field, text) } else { tab.click(field) }
  tab.press("escape")
  tab.click("Keep editing")
  expect tab.count(css("dialog form")) == 1
  tab.reload()
  expect tab.browser_messages() == ["Leave site?"]
}

// Unlike `entries`, this finds the fields on the page, so it takes in any that's added later.
test "a key that's typed in any field isn't lost to Escape or a reload" {
  set_time_limit(120s)
  tab = open_tab("/")
  open_form(tab, each(Form.tom, :lasagna, :potluck))
  fields = tab.texts(css("dialog label[for], dialog label:has(input:not([type]))"))
  expect fields.size >= 3
  tab.type(fields[each(0..fields.size)], "7")
  if each(false, true) {
    tab.reload()
    expect tab.browser_messages() == ["Leave site?"]
  } else {
    tab.press("escape")
    expect tab.is_visible("Discard what you've entered?")
  }
}

test "Escape closes a form whose typing has been deleted, or whose correction it has taken back" {
  (form, field) = each((Form.tom, "Anything else to avoid"), (Form.lasagna, "Ingredients"))
  tab = open_tab("/")
  open_form(tab, form)
  if form == :lasagna and each(true, false) {
    tab.press_in(field, "backspace")
    tab.type(field, "hing")
    tab.press("escape")
  } else {
    tab.type(field, "7")
    tab.press("backspace")
  }

  expect tab.count(css("dialog")) == 1
  tab.press("escape")
  expect tab.count(css("dialog")) == 0
}

test "Escape closes a form that's untouched, or that the host agrees to discard" {
  tab = open_tab("/")
  open_form(tab, each(Form.tom, :lasagna, :potluck))
  is_touched = each(false, true)
  if is_touched { tab.type("Name", "Renamed") }
  tab.press("escape")
  if is_touched { tab.click("Discard") }
  expect tab.count(css("dialog")) == 0 and tab.is_disabled("Undo")
  tab.reload()
  expect tab.browser_messages() == []
}

// A sheet from when an entry was saved nearly as it was typed. Its main has peanuts and rice.
fn older_sheet(word: Str) -> Text {
  parts: List<Text> = [
    `{"title":"Picnic","times":[1110,1140,1140,1200],"guests":[{"id":"a","name":"Ann","needs":`,
    `{"diet":"omnivore","foods":[],"words":["WORD"]},"arrives":1110}],"dishes":[{"id":"p",`,
    `"name":"Pilaf","course":"main","servings":4,"recipe":{"is_complete":true,"ingredients":`,
    `[{"name":"peanuts","foods":["peanuts"]},{"name":"rice","foods":[]}]}}]}`,
  ]

  parts.join("").replace("WORD", word)
}

test "a food that's hidden in an older sheet's entry counts once the sheet is opened" {
  (word, coverage) = each(("peanuts!", "Feeds 0 of 1"), ("i can't eat kiwi", "Covered"))
  expect mains(open_stored(older_sheet(word))) == coverage
}

test "an older sheet's entries count if it comes from a file too" {
  set_time_limit(120s)
  tab = open_tab("/")
  open_file(tab, older_sheet("peanuts!"))
  expect mains(tab) == "Feeds 0 of 1"
  expect tab.count(css("main > .alert")) == 0
}

test "the host is told of unclear wording in an older sheet" {
  tab = open_stored(older_sheet("halal nuts."))
  expect tab.has_text(css("main > .alert"), "The page doesn't understand “halal”")
  tab.click("Check what Ann avoids")
  tab.click("Save")
  tab.click("Keep “halal” as a name to look for")
  tab.click("tree nuts")
  tab.click("Save")
  tab.reload()
  expect tab.count(css("main > .alert")) == 0
  expect tab.texts(css(".seat small")) == ["No peanuts, halal or nuts"]
}

test "no older sheet gives a guest an ingredient that their entry names" (seed: u16, frame: u8) {
  set_time_limit(120s)
  frames = ["_!", "severe _", "_ (severe)", "can't eat _.", "“_”", "halal:_?"]
  name = known_names()[Int(seed) % known_names().size]
  word = frames[Int(frame) % frames.size].replace("_", name)
  tab = open_stored(older_sheet(word).replace(`"rice"`, "\"{name}\""))
  expect mains(tab) == "Feeds 0 of 1"
}

test "an older sheet's sausage stays just meat, even when its dish is edited" {
  saved = older_sheet("")
    .replace(`"foods":[],"words":[""]`, `"foods":["pork"],"words":[]`)
    .replace(`"peanuts","foods":["peanuts"]`, `"sausage","foods":["meat"]`)
  tab = open_stored(saved)
  if each(false, true) {
    tab.click("Edit Pilaf")
    tab.click("Change what's in sausage")
    tab.click("Done")
    tab.click("Save")
  }

  expect tab.is_visible("No pork") and tab.texts(css(".dish .contents")) == ["Has meat"]
  expect mains(tab) == "Covered"
}
