fn texts_in(text: Str) -> List<Text> { words_in(text).map(word => word.text) }

test "letters and digits of any script make words, and each picture is one" {
  expect texts_in("e220, jalapeño/花生🥜🦐x") == ["e220", "jalapeño", "花生", "🥜", "🦐", "x"]
  expect texts_in(each("", " ?! ")).is_empty()
}

test "every other key on the keyboard parts two words, as does a mark that can't be seen" {
  for mark in " !\"#$%&'()*+,-./:;<=>?@[\\]^_`\{|}~\u{200b}\u{fe0f}".chars {
    expect texts_in("kiwi{mark}fig") == ["kiwi", "fig"]
  }
}
