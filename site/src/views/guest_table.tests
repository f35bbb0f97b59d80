import test_tabs { css, open_tab }
import ../rules/example { example_party }
import ../rules/party { Guest }
import ../rules/samples { guest, main_dish }
import ./steps { open_party }

with test_tabs

test "each guest's row has their diet, their dish and their likely plate" {
  tab = open_tab("/")
  tab.click("Guests")
  cells = tab.texts(css("tbody td")).chunks(9).map(row => row[..8].join(" | "))
  expect cells.size == 10
  expect cells[0]
    == "Priya | Vegan | 6:00 pm | 0 servings, no limit | Bruschetta | Nothing | Green salad | Nothing"
  expect cells[2]
    == "Maya | Vegetarian, no gluten | 6:15 pm | Mushroom risotto 4 servings, no limit | Deviled eggs | Mushroom risotto | Green salad | Pavlova"
}

test "editing a guest from their row changes their plate" {
  tab = open_tab("/")
  tab.click("Guests")
  tab.click("Edit Priya")
  tab.click("Vegetarian")
  tab.click("Save")
  expect tab.is_visible("Priya's plate: a whole meal")
}

test "on a laptop, a dish and its servings take a line each, and the table doesn't scroll sideways" {
  set_time_limit(120s)
  var party = example_party()
  party.put_guest(Guest { ..guest("Ben"), name: "Benedict Montgomery" })
  party.put_dish(main_dish("Stuffed peppers", 12, cook: "Ben"))
  tab = open_party(party)
  tab.click("Guests")
  for width in [1024, 1280, 1440] {
    tab.resize(width, 800)
    line = tab.bounding_box(css(".link", text: "Tom")).height
    expect tab.bounding_box(css("tbody tr:nth-child(9) div:has(> .cooking)")).height < 2.5 * line
    expect not tab.overflows_horizontally(css(".guests"))
      and not tab.overflows_horizontally(css("html"))
  }
}
