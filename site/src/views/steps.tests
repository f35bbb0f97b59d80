// The steps and questions that page tests share.
import json
import test_tabs { BrowserTab, css, open_blank_tab, open_tab }
import ../rules/food { Food }
import ../rules/party { Party }
import ../rules/recipe { Ingredient }

// Opens the page with this text in the browser's storage.
pub fn open_stored(text: Str) -> BrowserTab {
  tab = open_blank_tab()
  tab.store(:local, "party", text)
  tab.visit("/")
  tab
}

pub fn open_party(party: Party) -> BrowserTab { open_stored(json.encode(party)) }

// An empty sheet is quicker to draw than the example.
pub fn open_empty() -> BrowserTab { open_party(Party("Picnic")) }

// A sheet from when an entry was saved nearly as it was typed. Its main has peanuts and rice.
pub fn older_sheet(word: Str) -> Text {
  parts: List<Text> = [
    `{"title":"Picnic","times":[1110,1140,1140,1200],"guests":[{"id":"a","name":"Ann","needs":`,
    `{"diet":"omnivore","foods":[],"words":["WORD"]},"arrives":1110}],"dishes":[{"id":"p",`,
    `"name":"Pilaf","course":"main","servings":4,"recipe":{"is_complete":true,"ingredients":`,
    `[{"name":"peanuts","foods":["peanuts"]},{"name":"rice","foods":[]}]}}]}`,
  ]

  parts.join("").replace("WORD", word)
}

// A new potluck, with the form open for its first guest. Enter hasn't been pressed after the entry.
pub fn start_ann(entry: Str) -> BrowserTab {
  tab = open_tab("/")
  tab.click("New potluck")
  tab.type("Name", "Picnic")
  tab.click("Start")
  tab.click("Add a guest")
  tab.type("Name", "Ann")
  tab.type("Anything else to avoid", entry)
  tab
}

// A new potluck whose one guest, Ann, can't have this kind of food.
pub fn open_with_ann_avoiding(kind: Str) -> BrowserTab {
  tab = start_ann("")
  tab.click(kind)
  tab.click("Save")
  tab
}

// Fills in the form for a Dal for 2 from the host, but answers no question and doesn't save.
pub fn start_main(tab: BrowserTab, ingredients: Str, is_complete: Bool = false) {
  tab.click("Add a main")
  tab.type("Name", "Dal")
  tab.type("Servings", "2")
  tab.paste("Ingredients", "{ingredients},")
  if is_complete { tab.click("That's everything in it") }
}

// Saves a complete main of this and rice. Any question that has no ticks gets "None of these".
pub fn add_main(tab: BrowserTab, ingredient: Str) {
  start_main(tab, "{ingredient}, rice", is_complete: true)
  if tab.is_visible("None of these") { tab.click("None of these") }
  tab.click("Save")
}

// Clicks an ingredient's name and types another, but doesn't enter it.
pub fn retype(tab: BrowserTab, name: Str, corrected: Str) {
  position = tab.texts(css(".chip")).find_where(it => it.starts_with("{name} "))
    else panic("{name} isn't listed")
  tab.click(css(".chip:nth-child({position + 1}) > :first-child"))
  tab.type("Ingredients", corrected)
}

pub fn correct(tab: BrowserTab, name: Str, corrected: Str) {
  retype(tab, name, corrected)
  tab.press("enter")
}

pub fn edit_guest(tab: BrowserTab, name: Str) {
  tab.click(css(".seat strong", text: name))
  tab.click("Edit guest")
}

pub fn open_settings(tab: BrowserTab) {
  tab.click("More")
  tab.click("Name, times and limits…")
}

// Some of the example's forms, with something that each can change, and how that looks in storage.
pub table Form | field: Str | typed: Str | saved: Str {
  tom          | "Arrives"  | "18:31"    | "1111"
  ben          | "Arrives"  | "18:32"    | "1112"
  lasagna      | "Servings" | "777"      | "777"
  pavlova      | "Servings" | "888"      | "888"
  potluck      | "Mains at" | "19:01"    | "1141"
}

pub fn open_form(tab: BrowserTab, form: Form) {
  match form {
    :tom => edit_guest(tab, "Tom")
    :ben => edit_guest(tab, "Ben")
    :lasagna => tab.click("Edit Lasagna")
    :pavlova => tab.click("Edit Pavlova")
    :potluck => tab.click("Starters are at 6:30 pm. Change the times")
  }
}

pub fn open_file(tab: BrowserTab, contents: [u8], name: Str = "Picnic.json") {
  tab.add_file(name, "application/json", contents)
  tab.click("More")
  tab.click("Open a file…")
  tab.drop_files(css(".drop-zone"), [name])
}

pub type Pointer = mouse | finger

pub fn press_with(tab: BrowserTab, pointer: Pointer, target: Str) {
  match pointer {
    :mouse => tab.click(target)
    :finger => tab.tap(target)
  }
}

// The kinds that are ticked in the open form: under "Can't have", or in an ingredient's question.
pub fn ticked(tab: BrowserTab) -> List<Food> {
  tab.texts(css(".choices label:has([type=checkbox]:checked)")).map(
    label => Food.all.first_where(food => food.label == label) else panic("{label} isn't a kind")
  )
}

// Gives, for example, "Covered" or "Feeds 0 of 1".
pub fn mains(tab: BrowserTab) -> Text { tab.texts(css("[data-course=main] .coverage")).join("") }

// What the mains say while the only one is of this and rice.
pub fn mains_with(tab: BrowserTab, ingredient: Str) -> Text {
  add_main(tab, ingredient)
  verdict = mains(tab)
  tab.click("Undo")
  verdict
}

// Each ask's heading, followed by what it has to spare if it has any.
pub fn asks(tab: BrowserTab) -> List<Text> { tab.texts(css(".ask :is(h3, .spare)")) }

pub fn stored_sheet(tab: BrowserTab) -> Text {
  tab.stored(:local, "party") else panic("nothing was saved")
}

// Saves the open dish, and gives the ingredients of the last one on the stored sheet.
pub fn save_and_read(tab: BrowserTab) -> List<Ingredient> {
  tab.click("Save")
  party = json.decode<Party>(stored_sheet(tab))
  party.dishes[party.dishes.size - 1].recipe.ingredients
}
