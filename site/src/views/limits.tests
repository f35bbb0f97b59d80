// Page tests of the limits on cooking, across the forms and the Guests tab.
import test_tabs { BrowserTab, css, open_tab }
import ./steps { open_settings }

with test_tabs

const bad_limit = "A limit is a whole number of servings from 0 to 999, or blank for none."

fn set_limit(tab: BrowserTab, name: Str, typed: Str) {
  tab.click("Guests")
  tab.click("Edit {name}")
  tab.type("Most servings to cook", typed)
  tab.click("Save")
}

fn cooking(tab: BrowserTab) -> List<Text> { tab.texts(css(".cooking")) }

test "the Guests tab shows each guest's servings against their limit, after a reload too" {
  tab = open_tab("/")
  for (name, typed) in [
    ("Priya", "0"), ("Tom", "6"), ("Maya", " 4 "), ("Jonas", "0"), ("Farah", "999"),
  ] {
    set_limit(tab, name, typed)
  }

  tab.reload()
  tab.click("Guests")
  expect cooking(tab)[..6] == [
    "Not cooking",
    "8 servings, over the limit of 6",
    "4 servings, limit of 4",
    "Not cooking, but down for 12 servings",
    "6 servings, limit of 999",
    "6 servings, no limit",
  ]

  expect tab.texts(css("tbody .warning")) == [cooking(tab)[1], cooking(tab)[3]]
}

test "a limit stays when its guest is edited, until it's made blank" {
  tab = open_tab("/")
  set_limit(tab, "Tom", "9")
  tab.click("Edit Tom")
  tab.click("soy")
  tab.click("Save")
  expect cooking(tab)[1] == "8 servings, limit of 9"
  set_limit(tab, "Tom", "")
  expect cooking(tab)[1] == "8 servings, no limit"
}

test "the host's limit and the largest dish are kept, and a new potluck starts without them" {
  tab = open_tab("/")
  tab.click("Guests")
  expect tab.texts(css(".host-cooking")) == ["The host: 14 servings, no limit"]
  tab.click("Change the host's limit")
  tab.type("Most the host will cook", "20")
  tab.type("Largest dish to ask for", "999")
  tab.click("Save")
  expect tab.texts(css(".host-cooking")) == ["The host: 14 servings, limit of 20"]
  tab.reload()
  open_settings(tab)
  expect tab.value("Most the host will cook") == "20"
    and tab.value("Largest dish to ask for") == "999"
  tab.click("Cancel")
  tab.click("New potluck")
  expect tab.value("Most the host will cook") == "" and tab.value("Largest dish to ask for") == "10"
}

test "a limit that's out of range is refused with a sentence" {
  typed = each("-1", "2.5", "1000", "lots")
  tab = open_tab("/")
  if each(false, true) {
    set_limit(tab, "Tom", typed)
  } else {
    open_settings(tab)
    tab.type("Most the host will cook", typed)
    tab.click("Save")
  }

  expect tab.texts(css("dialog .danger.alert")) == [bad_limit]
  expect tab.stored(:local, "party") is none
}

test "a largest dish that's out of range is refused with a sentence" {
  tab = open_tab("/")
  open_settings(tab)
  tab.type("Largest dish to ask for", each("0", "", "2.5", "1000"))
  tab.click("Save")
  expect tab.is_visible("The largest dish is a whole number of servings from 1 to 999.")
  expect tab.stored(:local, "party") is none
}

test "a smallest dish that's out of range is refused with a sentence" {
  tab = open_tab("/")
  open_settings(tab)
  tab.type("Smallest dish to ask for", each("0", "2.5", "1000", ""))
  tab.click("Save")
  expect tab.is_visible("The smallest dish is a whole number of servings from 1 to 999.")
  expect tab.stored(:local, "party") is none
}

test "the potluck's form tells of one problem at a time, in the order of its fields" {
  tab = open_tab("/")
  open_settings(tab)
  mistakes = [
    ("Name", "", "Give the potluck a name."),
    (
      "Smallest dish to ask for",
      "0",
      "The smallest dish is a whole number of servings from 1 to 999.",
    ),
    (
      "Largest dish to ask for",
      "0",
      "The largest dish is a whole number of servings from 1 to 999.",
    ),
    ("Most the host will cook", "lots", bad_limit),
  ]

  for (field, typed, _) in mistakes { tab.type(field, typed) }

  for (field, _, problem) in mistakes {
    tab.click("Save")
    expect tab.texts(css("dialog .danger.alert")) == [problem]
    tab.type(field, "5")
  }

  tab.click("Save")
  expect tab.count(css("dialog")) == 0
}

test "the smallest dish is kept, even above the largest, and a new potluck starts with 4" {
  tab = open_tab("/")
  open_settings(tab)
  expect tab.value("Smallest dish to ask for") == "4"
  tab.type("Smallest dish to ask for", "999")
  tab.click("Save")
  tab.reload()
  expect not tab.is_visible("Example")
  open_settings(tab)
  expect tab.value("Smallest dish to ask for") == "999"
  tab.click("Cancel")
  tab.click("New potluck")
  expect tab.value("Smallest dish to ask for") == "4"
}

test "a form that was left open doesn't erase a limit that another tab has saved" {
  (first, second) = (open_tab("/"), open_tab("/"))
  open_settings(first)
  open_settings(second)
  second.type(
    each("Most the host will cook", "Smallest dish to ask for", "Largest dish to ask for"),
    "777",
  )
  second.click("Save")
  first.click("Save")
  expect first.screen().contains("has been changed since you opened it")
  expect (first.stored(:local, "party") else "").contains("777")
}

fn warnings(tab: BrowserTab) -> List<Text> { tab.texts(css(".over-limit")) }

test "a dish that goes past its cook's limit is saved with a warning, and still counts" {
  tab = open_tab("/")
  set_limit(tab, "Tom", "9")
  tab.click("Menu")
  tab.click("Mango sticky rice")
  tab.type("Brought by", "Tom (arrives 6:00 pm)")
  expect warnings(tab) == []
  tab.type("Servings", "2")
  expect warnings(tab) == [
    "This puts Tom at 10 servings, over their limit of 9. You can still save it, and it will count.",
  ]
  tab.click("Save")
  expect tab.texts(css("[data-course=dessert] .coverage")) == ["Covered"]

  // A dish that's being edited isn't counted twice.
  tab.click("Edit Lasagna")
  expect warnings(tab).size == 1
  tab.type("Servings", "7")
  expect warnings(tab) == []
}

test "the warning about a limit follows the choice of cook, who may be the host" {
  tab = open_tab("/")
  open_settings(tab)
  tab.type("Most the host will cook", "0")
  tab.click("Save")
  tab.click("Add a main")
  expect warnings(tab) == [
    "This puts the host at 20 servings, though they aren't cooking. You can still save it, and it will count.",
  ]
  tab.type("Brought by", "Ben (arrives 6:30 pm)")
  expect warnings(tab) == []
}
