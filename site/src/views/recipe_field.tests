import test_tabs { BrowserTab, css, role }
import ./picnic { mains, start_ann, start_main }

with test_tabs

fn ann_avoiding(kind: Str) -> BrowserTab {
  tab = start_ann("")
  tab.click(kind)
  tab.click("Save")
  tab
}

fn ticked(tab: BrowserTab) -> List<Food> {
  Food.all.filter(food => tab.is_checked(role(:checkbox, food.label)))
}

test "peanut sauce has peanuts, though the host only ticks soy" {
  tab = ann_avoiding("peanuts")
  start_main(tab, "peanut sauce")
  at_first = ticked(tab)
  tab.click("soy")
  if each(true, false) { tab.click("Done") }
  tab.click("Save")
  expect mains(tab) == "Feeds 0 of 1" and tab.has_text(css(".dish"), "Has peanuts and soy")
  expect at_first == [:peanuts]
}
