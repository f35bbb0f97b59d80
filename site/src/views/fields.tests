import test_tabs { css, role }
import ../rules/wording { food_labels }
import ./steps { Pointer, mains_with, press_with, start_ann, ticked }

with test_tabs

test "an empty box is ticked by a press, though what's being typed ticks it too" {
  set_time_limit(120s)
  (entry, box, kinds, ingredient) = each(
    ("nut allergy", "tree nuts", "peanuts, tree nuts", "almonds"),
    ("milk", "dairy", "dairy", "butter"),
    ("gluten", "gluten", "gluten", "flour"),
    ("nut allergy", "sesame", "peanuts, tree nuts, sesame", "almonds"),
  )
  tab = start_ann(entry)
  press_with(tab, each(Pointer.mouse, :finger), role(:checkbox, box))
  expect food_labels(ticked(tab)).join(", ") == kinds
  tab.click("Save")
  expect mains_with(tab, ingredient) == "Feeds 0 of 1"
}

test "whatever is being typed, a press does what its box showed, and unticks nothing else" {
  set_time_limit(120s)
  (pointer, is_on_label) = (each(Pointer.mouse, :finger), each(false, true))
  (entry, meant) = each(("nuts", "peanuts, tree nuts"), ("halal, no soy", "soy"), ("kiwi", ""))
  tab = start_ann("")
  for box in ["tree nuts", "soy"] {
    for was_ticked in [false, true] {
      for kind in ticked(tab) { tab.click(role(:checkbox, kind.label)) }
      for word in ["nuts", "halal", "soy", "kiwi"] {
        if tab.count(role(:button, "Remove: {word}")) > 0 { tab.click("Remove: {word}") }
      }

      tab.click("honey")
      if was_ticked { tab.click(box) }
      tab.type("Anything else to avoid", entry)
      target = if is_on_label { css("label", text: box) } else { role(:checkbox, box) }
      press_with(tab, pointer, target)
      expected = ["honey", "peanuts", "tree nuts", "soy"].filter(kind => {
        if kind == box { not was_ticked } else { kind == "honey" or meant.contains(kind) }
      })

      expect food_labels(ticked(tab)).join(", ") == expected.join(", ")
    }
  }
}

test "a press that slides off a box has no say in what a key does there later" {
  set_time_limit(120s)
  tab = start_ann("soy")
  tab.hover(role(:checkbox, "soy"))
  tab.pointer_down()
  tab.point_at(css("dialog h2"), 5.0, 5.0)
  tab.pointer_up()
  expect ticked(tab) == [:soy]
  tab.press_in(role(:checkbox, "soy"), "space")
  expect ticked(tab) == []
}
