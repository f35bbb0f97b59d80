// Steps for page tests in which Ann is the only guest, and the host brings one main.
import test_tabs { BrowserTab, css, open_tab }

// A new potluck, with the form open for its first guest. Enter hasn't been pressed after the entry.
pub fn start_ann(entry: Str) -> BrowserTab {
  tab = open_tab("/")
  tab.click("New potluck")
  tab.type("Name", "Picnic")
  tab.click("Start")
  tab.click("Add a guest")
  tab.type("Name", "Ann")
  tab.type("Anything else to avoid", entry)
  tab
}

// Fills in the form for a complete main of this and rice, but answers no question.
pub fn start_main(tab: BrowserTab, ingredient: Str) {
  tab.click("Add a main")
  tab.type("Name", "Pilaf")
  tab.type("Servings", "4")
  tab.paste("Ingredients", "{ingredient}, rice,")
  tab.click("That's everything in it")
}

pub fn mains(tab: BrowserTab) -> Text { tab.texts(css("[data-course=main] .coverage")).join("") }
