// What becomes of the host's ticks and answers when an ingredient's name is corrected.
import test_tabs { BrowserTab, css, role }
import ../rules/food { Food }
import ./picnic { mains, save_and_read, start_ann, start_first_dish }

with test_tabs

// Ann can't have tree nuts, and the form is open for a complete main.
fn start_for_ann(ingredients: Str) -> BrowserTab {
  tab = start_ann("")
  tab.click("tree nuts")
  tab.click("Save")
  tab.click("Add a main")
  tab.type("Name", "Dal")
  tab.type("Servings", "4")
  tab.paste("Ingredients", "{ingredients},")
  tab.click("That's everything in it")
  tab
}

// Clicks the name and types another, but doesn't enter it.
fn retype(tab: BrowserTab, name: Str, corrected: Str) {
  position = tab.texts(css(".chip")).find_where(it => it.starts_with("{name} "))
    else panic("{name} isn't listed")
  tab.click(css(".chip:nth-child({position + 1}) > :first-child"))
  tab.type("Ingredients", corrected)
}

fn correct(tab: BrowserTab, name: Str, corrected: Str) {
  retype(tab, name, corrected)
  tab.press("enter")
}

fn add_nuts(tab: BrowserTab, name: Str) {
  tab.click("Change what's in {name}")
  tab.click(role(:checkbox, "tree nuts"))
  tab.click("Done")
}

fn ticked(tab: BrowserTab) -> Text { tab.texts(css(".question label:has(:checked)")).join(", ") }

test "the nuts that the host ticked outlast a typo and its mending" {
  tab = start_for_ann("chocolate")
  add_nuts(tab, "chocolate")
  correct(tab, "chocolate", "dark choclate")
  expect tab.is_visible("What's in the dark choclate?") and ticked(tab) == "tree nuts"
  correct(tab, "dark choclate", "dark chocolate")
  expect save_and_read(tab)[0].foods == some([:dairy, :tree_nuts, :soy])
  expect mains(tab) == "Feeds 0 of 1"
}

test "they move to an ingredient that's listed already, if the name is corrected to that" {
  tab = start_for_ann("chocolate, choclate")
  add_nuts(tab, "choclate")
  correct(tab, "choclate", "chocolate")
  expect save_and_read(tab).map(it => it.foods) == [some([:dairy, :tree_nuts, :soy])]
  expect mains(tab) == "Feeds 0 of 1"
}

test "they go with an ingredient that's removed" {
  tab = start_for_ann("chocolate")
  add_nuts(tab, "chocolate")
  tab.click("Remove: chocolate")
  tab.type("Ingredients", "dark chocolate")
  tab.press("enter")
  expect save_and_read(tab)[0].foods == some([:dairy, :soy])
  expect mains(tab) == "Covered"
}
