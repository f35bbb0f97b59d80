// Page tests of dishes that aren't yet agreed.
import test_tabs { BrowserTab, css }
import ../rules/party { Dish }
import ../rules/samples { main_dish, numbered_guests, party_without_mains }
import ./steps { open_party }

with test_tabs

fn verdict(tab: BrowserTab) -> List<Text> { tab.texts(css(".verdict > *")) }

// Three guests, and a Pie for 2 that isn't agreed.
fn open_pie() -> BrowserTab {
  var party = party_without_mains(numbered_guests(3))
  party.put_dish(Dish { ..main_dish("Pie", 2, cook: "G1"), is_agreed: false })
  open_party(party)
}

test "a dish is not yet agreed until its form is saved, even if it's stretched" {
  tab = open_pie()
  expect verdict(tab)
    == ["2 of 3 plates are whole", "G3 would miss out.", "1 dish isn't yet agreed."]
  tab.click(css(".remedy"))
  tab.click("Edit Pie")
  tab.click("Cancel")
  expect verdict(tab)
    == ["No gaps!", "Everyone can put together a whole meal.", "1 dish isn't yet agreed."]
  expect tab.texts(css(".dish:has(.unagreed) h3")) == ["Pie"]
  tab.click("Edit Pie")
  tab.click("Save")
  expect verdict(tab).size == 2 and tab.count(css(".unagreed")) == 0
}

test "a dish that isn't yet agreed says so on its printed card" {
  set_time_limit(120s)
  tab = open_pie()
  tab.click("On the day")
  tab.set_printing(true)
  expect tab.texts(css(".table-card"))[2..]
    == ["Rice dessert rice Vegan", "Pie filling Vegan Not yet agreed"]
}
