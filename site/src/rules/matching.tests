import ./diet { Needs, suits }
import ./food { Food }
import ./pantry { known_names, recipe_of }
import ./sample_entries { needs_of }
import ./samples { recipe_with }

test "a word is found whatever its case, accents or number" {
  expect mentions("Strawberry jam", "strawberries")
  expect mentions("strawberries", " Strawberry ")
  expect mentions("tomato paste", "tomatoes")
  expect mentions("peach", "peaches")
  expect mentions("chili flakes", "chilies")
  expect mentions("jalapeño", "Jalapenos")
  expect mentions("passion-fruit", "passion fruit")
  expect mentions("bay leaves", "bay leaf")
  expect mentions("strawberries", "strawberrys")
  expect mentions("black ground pepper", "black pepper")
  expect mentions("green chillies", "chili") and mentions("chick-peas", "chickpeas")
  expect not mentions("aubergine", "egg")
  expect not mentions("rice", "kiwi")
  expect not suits(recipe_with("kiwis", []), Needs { words: ["Kiwi"] })
}

const numbers: List<(Text, Text)> = [
  ("t", "ts"), ("e", "es"), ("s", "ses"), ("x", "xes"), ("z", "zes"), ("ch", "ches"),
  ("sh", "shes"), ("o", "oes"), ("y", "ies"), ("f", "ves"), ("fe", "ves"),
]

test "a name and its regular plural find each other, wherever they are in an ingredient's name" {
  for stem in ["lo", "zub", "Curry lea"] {
    for (one, many) in numbers {
      for (typed, listed) in [(stem + one, stem + many), (stem + many, stem + one)] {
        for frame in ["_", "2 _", "crushed _, to taste", "(_)", "mini_-style"] {
          name = frame.replace("_", listed)
          needs = Needs { words: [typed], kept: [typed] }
          expect (typed, name, suits(recipe_with(name, []), needs)) == (typed, name, false)
        }
      }
    }
  }
}

test "only a regular plural loses its -es" {
  (word, name) = each(("limes", "lima beans"), ("dates", "datil pepper"), ("roes", "carrot"))
  expect not mentions(name, word)
}

// The ways to write an ingredient that the pantry takes for it, including the misspelled.
fn ways_to_write(name: Str) -> List<Text> {
  plurals = [
    ("", ""), ("", "s"), ("o", "oes"), ("h", "hes"), ("y", "ies"), ("i", "ies"), ("f", "ves"),
  ]
  plurals.filter_map(((one, many)) => name.strip_suffix(one).map(stem => "{stem}{many}"))
}

// Whether a dish of just this ingredient, with these kinds, is refused.
fn is_refused(listed: Str, needs: Needs, foods: List<Food> = []) -> Bool {
  not suits(recipe_with(listed, foods), needs)
}

test "a named ingredient is refused however it's listed, even with its kind unticked" {
  for name in known_names() {
    for typed in ways_to_write(name) {
      needs = Needs { ..needs_of(typed), foods: [] }
      for listed in ways_to_write(name) {
        for recipe in [recipe_of(listed), recipe_of("Fresh {listed.replace(" ", " dried ")}")] {
          expect recipe.is_listed() and not suits(recipe, needs)
        }
      }
    }
  }
}

// The names on the pantry's shelves that are one food.
const twins: List<(Text, Text)> = [
  ("aubergine", "eggplant"), ("cilantro", "coriander"), ("cornmeal", "polenta"),
  ("courgette", "zucchini"), ("gelatin", "gelatine"), ("groundnut", "peanut"),
  ("mayo", "mayonnaise"), ("prawn", "shrimp"), ("scallion", "spring onion"), ("soya", "soybean"),
  ("yoghurt", "yogurt"),
]

test "a food is refused under its other name, in any form, and no other food is" {
  for (one, other) in twins + twins.map(((a, b)) => (b, a)) {
    for typed in ways_to_write(one) {
      for listed in ways_to_write(other) {
        expect is_refused(listed, needs_of(typed))
          and is_refused("Grilled {listed} dip", needs_of(typed))
      }
    }

    refused = known_names().filter(name => is_refused(name, needs_of(one)))
    expect refused == known_names().filter(name => name.contains(one) or name.contains(other))
  }
}

test "a list that just says pepper may mean any pepper, but black pepper isn't a bell pepper" {
  peppers: List<Text> = ["peppers", "black pepper", "bell pepper", "red peppers"]
  expect peppers.filter(it => not is_refused(it, needs_of("black pepper")))
    == ["bell pepper", "red peppers"]
  sweet = each("bell peppers", "red pepper")
  expect peppers.filter(it => not is_refused(it, needs_of(sweet))) == ["black pepper"]
}

test "a known word is found in any name that has it, unless it's part of a word that's known to be safe" {
  for word in known_names() + ["soy", "meat"] {
    kinds = foods_called(word) else []
    for name in known_names().filter(it => it.contains(word)) {
      is_whole = " {name} ".contains(" {word} ")
      is_safe = not (kinds.is_empty() or is_whole or kinds.any(it => identify(name).contains(it)))
      others = Food.all.filter(food => not kinds.has(food))
      for typed in ways_to_write(word) {
        // The word's kinds are unticked here, so that each refusal is by name.
        needs = Needs { words: [typed] }
        for listed in ways_to_write(name) + ["Fresh {name.replace(" ", "-")}"] {
          expect (typed, listed, is_refused(listed, needs, foods: others))
            == (typed, listed, not is_safe)
          expect kinds.all(kind => is_refused(listed, needs, foods: [kind]))
        }

        expect is_refused("{name} surprise", needs)
      }
    }
  }
}
