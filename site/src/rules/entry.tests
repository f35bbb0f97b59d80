import ./sample_entries { vocabulary }

fn meant(typed: Str) -> List<Food> {
  things_named(typed).flat_map(thing => foods_called(thing) else [])
}

test "an entry loses its filler, and keeps just the things that it names" {
  expect things_named("No kiwi or Passion-fruit") == ["kiwi", "passion fruit"]
  expect things_named("allergic to figs") == ["figs"]
  expect things_named(each("no allergies", " - ")).is_empty()
}

test "an avoided word stands for its kind of food" {
  expect meant(each("Milk", "dairy", "lactose", "lactose intolerant", "cow's milk")) == [:dairy]
  expect meant(each("nuts", "nut allergy")) == [:peanuts, :tree_nuts]
  expect meant(each("gluten-free", "celiac disease")) == [:gluten]
  expect meant("tree nut") == [:tree_nuts]
  expect meant("vegan").has(:honey)
  expect meant(each("kiwi", "coconut milk")).is_empty()
}

test "a longer name wins over its parts, unless something stands between them" {
  expect things_named(each("No coconut milk!", "coconut-milk-free")) == ["coconut milk"]
  expect things_named("(all-purpose flour)") == ["all purpose flour"]
  expect things_named("coconut milk chocolate") == ["coconut milk", "milk chocolate"]
  expect meant("severe peanut butter allergy") == [:peanuts]
  expect meant("No tree nuts.") == [:tree_nuts]
  expect meant(each("coconut/milk", "no coconut no milk", "coconut - milk", "Coconut. Milk."))
    == [:dairy]
}

test "only whole words are names, and the other wording is kept" {
  expect things_named("eggplant or hamburger") == ["eggplant", "hamburger"]
  expect meant("eggplant or hamburger").is_empty()
  expect things_named("Halal, no nut(s) or 🥜") == ["halal", "nut", "🥜"]
  expect things_named("can’t eat za’atar/M&M's") == ["za'atar", "m&m's"]
  expect things_named("sesame/seeds") == ["sesame seeds", "sesame", "seeds"]
  expect things_named("raw fish except salak jam") == ["raw", "fish", "except salak jam"]
}

// The proof that a known name counts is about names of up to three words.
test "every name that the page knows is one that the proof covers" {
  for name in vocabulary()
      .flat_map(label => label.lower_ascii().split('/').list().map(it => "{it}")) {
    words = words_in(name).map(word => word.text)
    expect foods_called(name) is not none and words.size <= 3 and words.join(" ") == name
  }
}

test "of all Unicode's marks and breaks, only a hyphen with no spaces joins two foods into one" {
  set_time_limit(120s)
  for code in 0..0x20000 {
    mark = Char.of(code) else continue
    category = unicode.category(mark).label
    if not ["P", "Sm", "Sc", "Cc", "Zl", "Zp"].any(it => category.starts_with(it)) { continue }
    is_hyphen = mark is '-' | '\u{2010}' | '\u{2011}' | '\u{ff0d}'
    gaps: List<Text> = ["{mark}", " {mark} ", "{mark} ", " {mark}", "{mark}{mark}"]
    for gap in gaps[Int(is_hyphen)..] {
      expect (code, gap, meant("soy{gap}milk").has(:dairy)) == (code, gap, true)
    }
  }
}

test "no food is taken for filler, and nor is a word that could turn the meaning round" {
  expect filler.filter(word => foods_called(word) is not none) == []
  word =
    each("not", "can", "except", "but", "only", "unless", "fine", "ok", "raw", "cooked", "traces")
  expect things_named("no kiwi, {word}") == ["kiwi", word]
}

test "each kind of food is called by its label, and each diet by its name" {
  for food in Food.all {
    for name in food.label.split('/') { expect foods_called(name) == some([food]) }
  }

  meats: List<Food> = [:meat, :pork, :beef, :rennet]
  expect foods_called("pescatarian") == meats
  expect foods_called("vegetarian") == meats + [:fish, :shellfish]
  expect foods_called("vegan") == meats + [:fish, :shellfish, :dairy, :egg, :honey]
}

test "an ingredient stands for the kinds on its shelf, though pork and beef don't mean all meat" {
  expect known_names().filter(name => foods_called(name) != foods_named(name)) == ["pork", "beef"]
}
