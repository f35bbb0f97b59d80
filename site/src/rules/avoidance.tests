import ./diet { suits }
import ./food { Diet }
import ./pantry { known_names, recipe_of }
import ./recipe { Ingredient, Recipe }
import ./sample_entries { marks, needs_of, surround, vocabulary }
import ./wording { describe_needs }

test "a known name counts as it does alone, whatever is around it" (seeds: [u16; 4], first: u8) {
  for i, name in vocabulary() {
    if i % 10 != first % 10 { continue }
    (alone, surrounded) = (needs_of(name), needs_of(surround(name, seeds)))
    expect surrounded.foods == alone.foods
    expect not alone.words.is_empty() and alone.words.all(word => surrounded.words.has(word))
    expect name == "Omnivore" or not suits(recipe_of(name), surrounded)
  }
}

test "punctuation between two foods hides neither, nor the name that they make" {
  for name in known_names() {
    parts = name.words().list()
    if parts.size == 1 { continue }
    for mark in marks {
      // "Soy and milk" doesn't name soy milk.
      is_wording = mark is "’s " | "⚠️" | "🥜" | " and " | " or " | " no "
      needs = needs_of(parts.join(mark))
      expect parts.all(part => not suits(recipe_of(part), needs))
      expect is_wording or not suits(recipe_of(name), needs)
    }
  }
}

test "a typed diet, gluten or dairy counts just as the kinds that are left ticked do" (
  diet: Diet,
  ticked: [Food?; 2],
  has: List<Food>?,
  is_complete: Bool,
) {
  bare = Needs { diet, foods: ticked.filter_map(it => it) }
  for word in Diet.all.map(it => "{it.name}")
      + ["gluten", "dairy", "lactose", "celiac", "coeliac"] {
    typed = Needs { ..bare, words: needs_of(word).words }
    expect describe_needs(typed) == describe_needs(bare)
    expect typed.is_restricted() == bare.is_restricted()
    for name in ["{word}", "{word}-free spread", "non{word} cream", "rice"] {
      recipe = Recipe { ingredients: [Ingredient { name, foods: has }], is_complete }
      expect (name, suits(recipe, typed)) == (name, suits(recipe, bare))
    }
  }
}
