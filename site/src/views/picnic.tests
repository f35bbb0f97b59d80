// Steps for page tests of a new potluck, to which the host brings one main.
import json
import test_tabs { BrowserTab, css, open_blank_tab, open_tab }
import ../rules/party { Party }
import ../rules/recipe { Ingredient }

// A new potluck, with the form open for its first guest. Enter hasn't been pressed after the entry.
pub fn start_ann(entry: Str) -> BrowserTab {
  tab = open_tab("/")
  tab.click("New potluck")
  tab.type("Name", "Picnic")
  tab.click("Start")
  tab.click("Add a guest")
  tab.type("Name", "Ann")
  tab.type("Anything else to avoid", entry)
  tab
}

// Fills in the form for a complete main of this and rice, but answers no question.
pub fn start_main(tab: BrowserTab, ingredient: Str) {
  tab.click("Add a main")
  tab.type("Name", "Pilaf")
  tab.type("Servings", "4")
  tab.paste("Ingredients", "{ingredient}, rice,")
  tab.click("That's everything in it")
}

pub type Pointer = mouse | finger

pub fn press_with(tab: BrowserTab, pointer: Pointer, target: Str) {
  match pointer {
    :mouse => tab.click(target)
    :finger => tab.tap(target)
  }
}

pub fn mains(tab: BrowserTab) -> Text { tab.texts(css("[data-course=main] .coverage")).join("") }

pub fn open_party(party: Party) -> BrowserTab {
  tab = open_blank_tab()
  tab.store(:local, "party", json.encode(party))
  tab.visit("/")
  tab
}

// An empty sheet is quicker to draw than the example.
pub fn start_first_dish(ingredients: Str) -> BrowserTab {
  tab = open_party(Party("Picnic"))
  tab.click("Add a main")
  tab.type("Name", "Dal")
  tab.paste("Ingredients", "{ingredients},")
  tab
}

pub fn save_and_read(tab: BrowserTab) -> List<Ingredient> {
  tab.click("Save")
  party = json.decode<Party>(tab.stored(:local, "party") else panic("nothing was saved"))
  party.dishes[party.dishes.size - 1].recipe.ingredients
}
