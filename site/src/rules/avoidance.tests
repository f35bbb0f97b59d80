import unicode
import ./diet { suits }
import ./food { Diet }
import ./pantry { identify, known_names, recipe_of }
import ./recipe { Ingredient, Recipe }
import ./sample_entries { marks, needs_of, surround, vocabulary }
import ./samples { recipe_with }
import ./wording { describe_needs }
import ./words { words_in }

fn meant(typed: Str) -> List<Food> {
  things_named(typed).flat_map(thing => foods_called(thing) else [])
}

test "only the things themselves are kept" {
  expect things_named("No kiwi or Passion-fruit") == ["kiwi", "passion fruit"]
  expect things_named("allergic to figs") == ["figs"]
  expect things_named(each("no allergies", " - ")).is_empty()
}

test "an avoided word stands for its kind of food" {
  expect meant(each("Milk", "dairy", "lactose", "lactose intolerant", "cow's milk")) == [:dairy]
  expect meant(each("nuts", "nut allergy")) == [:peanuts, :tree_nuts]
  expect meant(each("gluten-free", "celiac disease")) == [:gluten]
  expect meant("tree nut") == [:tree_nuts]
  expect meant("vegan").has(:honey)
  expect meant(each("kiwi", "coconut milk")).is_empty()
}

test "a longer name wins over its parts, unless something stands between them" {
  expect things_named(each("No coconut milk!", "coconut-milk-free")) == ["coconut milk"]
  expect things_named("(all-purpose flour)") == ["all purpose flour"]
  expect things_named("coconut milk chocolate") == ["coconut milk", "milk chocolate"]
  expect meant("severe peanut butter allergy") == [:peanuts]
  expect meant("No tree nuts.") == [:tree_nuts]
  expect meant(each("coconut/milk", "no coconut no milk", "coconut - milk", "Coconut. Milk."))
    == [:dairy]
}

test "only whole words are names, and the other wording is kept" {
  expect things_named("eggplant or hamburger") == ["eggplant", "hamburger"]
  expect meant("eggplant or hamburger").is_empty()
  expect things_named("Halal, no nut(s) or 🥜") == ["halal", "nut", "🥜"]
  expect things_named("can’t eat za’atar/M&M's") == ["za'atar", "m&m's"]
  expect things_named("sesame/seeds") == ["sesame seeds", "sesame", "seeds"]
  expect things_named("raw fish except salak jam") == ["raw", "fish", "except salak jam"]
}

test "a known name counts as it does alone, whatever is around it" (seeds: [u16; 4], first: u8) {
  for i, name in vocabulary() {
    if i % 10 != first % 10 { continue }
    (alone, surrounded) = (needs_of(name), needs_of(surround(name, seeds)))
    expect surrounded.foods == alone.foods
    expect not alone.words.is_empty() and alone.words.all(word => surrounded.words.has(word))
    expect name == "Omnivore" or not suits(recipe_of(name), surrounded)
  }
}

// The proof that a known name counts is about names of up to three words.
test "every name that the page knows is one that the proof covers" {
  for name in vocabulary()
      .flat_map(label => label.lower_ascii().split('/').list().map(it => "{it}")) {
    words = words_in(name).map(word => word.text)
    expect foods_called(name) is not none and words.size <= 3 and words.join(" ") == name
  }
}

test "punctuation between two foods hides neither, nor the name that they make" {
  for name in known_names() {
    parts = name.words().list()
    if parts.size == 1 { continue }
    for mark in marks {
      // "Soy and milk" doesn't name soy milk.
      is_wording = mark is "’s " | "⚠️" | "🥜" | " and " | " or " | " no "
      needs = needs_of(parts.join(mark))
      expect parts.all(part => not suits(recipe_of(part), needs))
      expect is_wording or not suits(recipe_of(name), needs)
    }
  }
}

test "of all Unicode's marks and breaks, only a hyphen with no spaces joins two foods into one" {
  set_time_limit(120s)
  for code in 0..0x20000 {
    mark = Char.of(code) else continue
    category = unicode.category(mark).label
    if not ["P", "Sm", "Sc", "Cc", "Zl", "Zp"].any(it => category.starts_with(it)) { continue }
    is_hyphen = mark is '-' | '\u{2010}' | '\u{2011}' | '\u{ff0d}'
    gaps: List<Text> = ["{mark}", " {mark} ", "{mark} ", " {mark}", "{mark}{mark}"]
    for gap in gaps[Int(is_hyphen)..] {
      expect (code, gap, meant("soy{gap}milk").has(:dairy)) == (code, gap, true)
    }
  }
}

// The ways to write an ingredient that the pantry takes for it, including the misspelled.
fn ways_to_write(name: Str) -> List<Text> {
  plurals = [
    ("", ""), ("", "s"), ("o", "oes"), ("h", "hes"), ("y", "ies"), ("i", "ies"), ("f", "ves"),
  ]
  plurals.filter_map(((one, many)) => name.strip_suffix(one).map(stem => "{stem}{many}"))
}

test "a named ingredient is refused however it's listed, even with its kind unticked" {
  for name in known_names() {
    for typed in ways_to_write(name) {
      needs = Needs { ..needs_of(typed), foods: [] }
      for listed in ways_to_write(name) {
        for recipe in [recipe_of(listed), recipe_of("Fresh {listed.replace(" ", " dried ")}")] {
          expect recipe.is_listed() and not suits(recipe, needs)
        }
      }
    }
  }
}

// The names on the pantry's shelves that are one food.
const twins: List<(Text, Text)> = [
  ("aubergine", "eggplant"), ("cilantro", "coriander"), ("cornmeal", "polenta"),
  ("courgette", "zucchini"), ("gelatin", "gelatine"), ("groundnut", "peanut"),
  ("mayo", "mayonnaise"), ("prawn", "shrimp"), ("scallion", "spring onion"), ("soya", "soybean"),
  ("yoghurt", "yogurt"),
]

// Whether a dish of just this ingredient, with these kinds, is refused.
fn is_refused(listed: Str, needs: Needs, foods: List<Food> = []) -> Bool {
  not suits(recipe_with(listed, foods), needs)
}

test "a food is refused under its other name, in any form, and no other food is" {
  for (one, other) in twins + twins.map(((a, b)) => (b, a)) {
    for typed in ways_to_write(one) {
      for listed in ways_to_write(other) {
        expect is_refused(listed, needs_of(typed))
          and is_refused("Grilled {listed} dip", needs_of(typed))
      }
    }

    refused = known_names().filter(name => is_refused(name, needs_of(one)))
    expect refused == known_names().filter(name => name.contains(one) or name.contains(other))
  }
}

test "a list that just says pepper may mean any pepper, but black pepper isn't a bell pepper" {
  peppers: List<Text> = ["peppers", "black pepper", "bell pepper", "red peppers"]
  expect peppers.filter(it => not is_refused(it, needs_of("black pepper")))
    == ["bell pepper", "red peppers"]
  sweet = each("bell peppers", "red pepper")
  expect peppers.filter(it => not is_refused(it, needs_of(sweet))) == ["black pepper"]
}

test "a typed diet, gluten or dairy counts just as the kinds that are left ticked do" (
  diet: Diet,
  ticked: [Food?; 2],
  has: List<Food>?,
  is_complete: Bool,
) {
  bare = Needs { diet, foods: ticked.filter_map(it => it) }
  for word in Diet.all.map(it => "{it.name}")
      + ["gluten", "dairy", "lactose", "celiac", "coeliac"] {
    typed = Needs { ..bare, words: needs_of(word).words }
    expect describe_needs(typed) == describe_needs(bare)
    expect typed.is_restricted() == bare.is_restricted()
    for name in ["{word}", "{word}-free spread", "non{word} cream", "rice"] {
      recipe = Recipe { ingredients: [Ingredient { name, foods: has }], is_complete }
      expect (name, suits(recipe, typed)) == (name, suits(recipe, bare))
    }
  }
}

test "a known word is found in any name that has it, unless it's part of a word that's known to be safe" {
  for word in known_names() + ["soy", "meat"] {
    kinds = foods_called(word) else []
    for name in known_names().filter(it => it.contains(word)) {
      is_whole = " {name} ".contains(" {word} ")
      is_safe = not (kinds.is_empty() or is_whole or kinds.any(it => identify(name).contains(it)))
      others = Food.all.filter(food => not kinds.has(food))
      for typed in ways_to_write(word) {
        // The word's kinds are unticked here, so that each refusal is by name.
        needs = Needs { words: [typed] }
        for listed in ways_to_write(name) + ["Fresh {name.replace(" ", "-")}"] {
          expect (typed, listed, is_refused(listed, needs, foods: others))
            == (typed, listed, not is_safe)
          expect kinds.all(kind => is_refused(listed, needs, foods: [kind]))
        }

        expect is_refused("{name} surprise", needs)
      }
    }
  }
}
