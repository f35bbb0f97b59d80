import test_tabs { BrowserTab, css, open_tab }
import ./views/steps { Form, edit_guest, older_sheet, open_file, open_form, stored_sheet }

with test_tabs

fn remove_guest(tab: BrowserTab, name: Str) {
  edit_guest(tab, name)
  tab.click("Remove")
}

test "a removed guest takes their dish along, and Undo brings both back" {
  tab = open_tab("/")
  expect tab.is_disabled("Undo")
  remove_guest(tab, "Tom")
  expect tab.is_visible("Removed Tom and their Lasagna.")
    and not tab.has_text(css(".courses"), "Lasagna")
  tab.click("Undo that")
  expect tab.has_text(css(".courses"), "Lasagna") and tab.count(css(".seat")) == 10
  tab.click("Redo")
  expect tab.count(css(".seat")) == 9
  tab.press("ctrl+z")
  expect tab.count(css(".seat")) == 10
}

test "an offer to undo goes once something else has changed" {
  tab = open_tab("/")
  remove_guest(tab, "Ben")
  expect tab.is_visible("Removed Ben.") and tab.is_visible("Undo that")
  tab.click("Add a guest")
  tab.type("Name", "Noor")
  tab.click("Save")
  expect not tab.is_visible("Undo that")
}

test "opening a file of the very same sheet doesn't offer to undo an earlier change" {
  set_time_limit(120s)
  tab = open_tab("/")
  tab.click("Add a guest")
  tab.type("Name", "Noor")
  tab.click("Save")
  open_file(tab, stored_sheet(tab))
  expect tab.is_visible("Opened Harvest supper.") and not tab.is_visible("Undo that")
}

type Move = drop_guest | drop_dish | stretch | delay | open_another | open_the_same

test "a move that changes the sheet offers to undo just that, and no other move offers to" {
  set_time_limit(120s)
  tab = open_tab("/")
  remove_guest(tab, "Rosa")
  before = stored_sheet(tab)
  match Move.all[each(0..Move.all.size)] {
    :drop_guest => remove_guest(tab, "Tom")
    :drop_dish => {
      tab.click("Edit Pavlova")
      tab.click("Remove")
    }
    :stretch => tab.click(css(".remedy", showing: "Green salad"))
    :delay => tab.click(css(".remedy", showing: "serve sides"))
    :open_another => open_file(tab, older_sheet("kiwi"))
    :open_the_same => open_file(tab, before)
  }

  expect tab.is_visible("Undo that") == (stored_sheet(tab) != before)
  if tab.is_visible("Undo that") { tab.click("Undo that") }
  expect stored_sheet(tab) == before
}

test "two tabs keep each other's work" {
  (first, second) = (open_tab("/"), open_tab("/"))
  first.click("Add a guest")
  first.type("Name", "Noor")
  remove_guest(second, "Tom")
  first.click("Save")
  expect second.is_visible("Noor") and not first.is_visible("Tom")
  expect second.is_disabled("Undo") and not second.is_visible("Undo that")
}

test "a form that was left open doesn't erase an allergy that another tab has saved" {
  (first, second) = (open_tab("/"), open_tab("/"))
  edit_guest(first, "Tom")
  edit_guest(second, "Tom")
  second.click("sesame")
  second.click("Save")
  first.type("Arrives", "18:05")
  first.click("Save")
  expect second.texts(css(".seat small"))[1] == "No sesame"
}

test "whichever two forms are open, the later Save keeps both changes or says why it can't" {
  set_time_limit(120s)
  (mine, theirs) = (each(Form.tom, :lasagna, :potluck), Form.all[each(0..Form.all.size)])
  (first, second) = (open_tab("/"), open_tab("/"))
  open_form(first, mine)
  open_form(second, theirs)
  first.type("Name", "Renamed")
  second.type(theirs.field, theirs.typed)
  second.click("Save")
  first.click("Save")

  saved = stored_sheet(first)
  expect saved.contains(theirs.saved)
  expect saved.contains("Renamed") == (mine != theirs)
  expect first.screen().contains("has been changed since you opened it") == (mine == theirs)
}
