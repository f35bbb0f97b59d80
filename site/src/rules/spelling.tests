test "of a word's forms, only some make a name known, and those need a stem of two letters" {
  (word, known, search_only) = each(
    ("Tomatoes", "tomatoes tomatoe tomato", ""),
    ("hummuses", "hummuses hummuse", "hummus"),
    ("knives", "knives knive knif", "knife"),
    ("loaf", "loaf", "loaves"),
    ("pies", "pies pie", ""),
    ("axes", "axes axe", "ax"),
  )
  expect spellings(word).join(" ") == known
  expect forms_of(word).filter(it => not it.makes_known).map(it => it.text).join(" ") == search_only
}
