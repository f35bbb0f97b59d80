import json
import test_tabs { BrowserTab, css, open_tab }
import ../rules/avoidance { with_words }
import ../rules/diet { Needs }
import ../rules/party { Guest, Party }
import ../rules/samples { guest, numbered_guests, party_of, party_of_23, party_short_of_cooks }
import ./steps { mains, open_party }

with test_tabs

const button = "Put these on the menu"

fn unagreed(tab: BrowserTab) -> List<Text> { tab.texts(css(".verdict .unagreed")) }

fn added(tab: BrowserTab) -> List<Text> {
  tab.texts(css(".dish:has(.unagreed) :is(h3, .cook, .servings)"))
    .chunks(3)
    .map(parts => parts.join(", "))
}

test "the asks become dishes that aren't yet agreed, and one Undo takes them back" {
  tab = open_party(party_of_23())
  tab.click(button)
  expect added(tab) == [
    "Chana masala, From G2, 10 of 10 taken",
    "Lemon roast chicken, From G3, 10 of 10 taken",
    "Spinach frittata, From G4, 3 of 4 taken",
  ]

  expect mains(tab) == "Covered"
    and tab.is_visible("No gaps!")
    and tab.is_visible("Added 3 dishes.")
  expect unagreed(tab) == ["3 dishes aren't yet agreed."] and not tab.is_visible(button)
  tab.click(each("Undo", "Undo that"))
  expect tab.count(css(".ask")) == 3 and unagreed(tab) == [] and tab.is_disabled("Undo")
  tab.click("Redo")
  tab.click("Edit Lemon roast chicken")
  tab.click("Save")
  expect unagreed(tab) == ["2 dishes aren't yet agreed."]
  tab.reload()
  expect unagreed(tab) == ["2 dishes aren't yet agreed."]
}

test "Ctrl+Z takes the asks back off the menu, though the button that had the focus has gone" {
  tab = open_tab("/")
  tab.click(button)
  expect tab.is_visible("No gaps!")
  tab.press("ctrl+z")
  expect tab.count(css(".ask")) == 3
}

test "an ask that has no cook is left off the menu, and the page says so" {
  tab = open_party(party_short_of_cooks())
  tab.click(button)
  expect added(tab) == [
    "Lemon roast chicken, From Ann, 2 of 2 taken",
    "Spinach frittata, From the host, 2 of 2 taken",
  ]
  expect mains(tab) == "Feeds 4 of 5" and not tab.is_visible(button)
  expect tab.is_visible("Added 2 dishes. Left the main for Ed (nobody is free to bring it).")
}

test "an ask that has no idea is left off the menu, and the page says so" {
  needs = with_words(Needs { diet: :vegan, foods: [:soy] }, ["tomato, lentils"])
  tab = open_party(party_of([Guest { ..guest("Ann"), needs }], []))
  expect tab.texts(css("[data-course=main] .ideas button")) == ["Another…"]
  tab.click(button)
  expect tab.texts(css(".coverage")) == ["Covered", "Feeds 0 of 1", "Covered", "Covered"]
  expect added(tab).size == 3 and added(tab).all(it => it.ends_with(", From Ann, 1 of 4 taken"))
  expect tab.is_visible("Added 3 dishes. Left the main for Ann (no idea suits).")
}

test "a tab doesn't add the dishes that another has just added" {
  (first, second) = (open_tab("/"), open_tab("/"))
  first.click("Chana masala")
  second.click(button)
  first.click("Cancel")
  expect not first.is_visible(button) and unagreed(first) == ["3 dishes aren't yet agreed."]
}

test "a saved file keeps the limits, and which dishes aren't yet agreed" {
  tab = open_party(party_short_of_cooks())
  tab.click(button)
  tab.click("More")
  tab.click("Save to a file")
  saved = json.decode<Party>(tab.downloads()[0].body)
  expect saved.host_limit == 92 and saved.guests[0].limit == 2
  expect saved.dishes.map(dish => dish.is_agreed) == [true, true, true, false, false]
}

test "30 guests' asks fit a phone, and so do their dishes and limits" {
  set_time_limit(120s)
  var party = party_of(numbered_guests(30), [])
  party.put_guest(
    guest("G1", diet: :vegan, avoids: [:gluten, :peanuts, :tree_nuts, :alliums], limit: 0)
  )
  tab = open_party(party)
  tab.resize(360, 740)
  expect tab.count(css(".ask")) == 12 and not tab.overflows_horizontally(css("html"))
  tab.click(button)
  expect unagreed(tab) == ["12 dishes aren't yet agreed."]
  for section in ["Menu", "Guests", "Requests", "On the day"] {
    tab.click(section)
    expect not tab.overflows_horizontally(css("html"))
  }
}
