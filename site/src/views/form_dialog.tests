import test_tabs { css, open_tab }
import ./steps { Form, edit_guest, open_form, save_and_read, start_main }

with test_tabs

fn entries(form: Form) -> List<(Text, Text?)> {
  match form {
    :tom | :ben => [
      ("Name", "Tim"),
      ("Arrives", "19:00"),
      ("Vegan", none),
      ("soy", none),
      ("Anything else to avoid", "kiwi,"),
      ("Most servings to cook", "lots"),
    ]
    :lasagna | :pavlova => [
      ("Name", "Pie"),
      ("Servings", "3"),
      ("Course", "Sides"),
      ("Ingredients", "salt,"),
      ("That's everything in it", none),
    ]
    :potluck => [
      ("Name", "Picnic"),
      ("Sides at", "19:10"),
      ("Smallest dish to ask for", "2"),
      ("Largest dish to ask for", "12"),
      ("Most the host will cook", "0"),
    ]
  }
}

test "Escape and a reload ask before losing any entry in any form" {
  set_time_limit(120s)
  form = each(Form.tom, :lasagna, :potluck)
  (field, typed) = entries(form)[each(0..entries(form).size)]
  tab = open_tab("/")
  open_form(tab, form)
  if typed is some(text) { tab.type(field, text) } else { tab.click(field) }
  tab.press("escape")
  tab.click("Keep editing")
  expect tab.count(css("dialog form")) == 1
  tab.reload()
  expect tab.browser_messages() == ["Leave site?"]
}

// Unlike `entries`, this finds the fields on the page, so it takes in any that's added later.
test "a key that's typed in any field isn't lost to Escape or a reload" {
  set_time_limit(120s)
  tab = open_tab("/")
  open_form(tab, each(Form.tom, :lasagna, :potluck))
  fields = tab.texts(css("dialog label[for], dialog label:has(input:not([type]))"))
  expect fields.size >= 3
  tab.type(fields[each(0..fields.size)], "7")
  if each(false, true) {
    tab.reload()
    expect tab.browser_messages() == ["Leave site?"]
  } else {
    tab.press("escape")
    expect tab.is_visible("Discard what you've entered?")
  }
}

test "Escape closes a form whose typing has been deleted, or whose correction it has taken back" {
  (form, field) = each((Form.tom, "Anything else to avoid"), (Form.lasagna, "Ingredients"))
  tab = open_tab("/")
  open_form(tab, form)
  if form == :lasagna and each(true, false) {
    tab.press_in(field, "backspace")
    tab.type(field, "hing")
    tab.press("escape")
  } else {
    tab.type(field, "7")
    tab.press("backspace")
  }

  expect tab.count(css("dialog")) == 1
  tab.press("escape")
  expect tab.count(css("dialog")) == 0
}

test "Escape closes a form that's untouched, or that the host agrees to discard" {
  tab = open_tab("/")
  open_form(tab, each(Form.tom, :lasagna, :potluck))
  is_touched = each(false, true)
  if is_touched { tab.type("Name", "Renamed") }
  tab.press("escape")
  if is_touched { tab.click("Discard") }
  expect tab.count(css("dialog")) == 0 and tab.is_disabled("Undo")
  tab.reload()
  expect tab.browser_messages() == []
}

test "Escape asks before an entry that's still being typed is lost" {
  tab = open_tab("/")
  edit_guest(tab, "Tom")
  tab.type("Anything else to avoid", "peanuts and shellfish")
  tab.press("escape")
  expect tab.is_visible("Discard what you've entered?")
  tab.click("Keep editing")
  tab.click("Save")
  expect tab.has_text(css(".seat", showing: "Tom"), "No shellfish or peanuts")
}

test "Escape asks before an ingredient that's still being typed is lost" {
  tab = open_tab("/")
  tab.click("Edit Famous chili")
  tab.type("Ingredients", "beef mince")
  tab.press("escape")
  expect tab.is_visible("Discard what you've entered?")
  tab.click("Keep editing")
  tab.click("Save")
  tab.click("Edit Famous chili")
  expect tab.is_visible("What's in the beef mince?")
}

test "Escape in a mistyped ingredient doesn't throw the whole dish away" {
  tab = open_tab("/")
  start_main(tab, "lentils, onion")
  tab.type("Ingredients", "tumeric")

  // The second press answers the question, and the third asks it again.
  for _ in 0..each(1, 3) { tab.press("escape") }

  tab.click("Keep editing")
  expect save_and_read(tab).map(it => it.name)[..2] == ["lentils", "onion"]
}
