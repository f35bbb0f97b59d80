import test_tabs { BrowserTab, css, open_tab }

with test_tabs

fn remove_guest(tab: BrowserTab, name: Str) {
  tab.click(css(".seat strong", text: name))
  tab.click("Edit guest")
  tab.click("Remove")
}

test "a removed guest takes their dish along, and Undo brings both back" {
  tab = open_tab("/")
  expect tab.is_disabled("Undo")
  remove_guest(tab, "Tom")
  expect tab.is_visible("Removed Tom and their Lasagna.")
    and not tab.has_text(css(".courses"), "Lasagna")
  tab.click("Undo that")
  expect tab.has_text(css(".courses"), "Lasagna") and tab.count(css(".seat")) == 10
  tab.click("Redo")
  expect tab.count(css(".seat")) == 9
  tab.press("ctrl+z")
  expect tab.count(css(".seat")) == 10
}

test "an offer to undo goes once something else has changed" {
  tab = open_tab("/")
  remove_guest(tab, "Ben")
  expect tab.is_visible("Removed Ben.") and tab.is_visible("Undo that")
  tab.click("Add a guest")
  tab.type("Name", "Noor")
  tab.click("Save")
  expect not tab.is_visible("Undo that")
}

test "two tabs keep each other's work" {
  (first, second) = (open_tab("/"), open_tab("/"))
  first.click("Add a guest")
  first.type("Name", "Noor")
  remove_guest(second, "Tom")
  first.click("Save")
  expect second.is_visible("Noor") and not first.is_visible("Tom")
  expect second.is_disabled("Undo") and not second.is_visible("Undo that")
}
