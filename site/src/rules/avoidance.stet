// Makes sense of what a host types as something to avoid. Taken as it stands, "nut allergy" would
// match no ingredient, and "milk" would let butter past.
import ./diet { Needs, Recipe, suits }
import ./entry { foods_called, things_named }
import ./food { Food }

// Replaces the words to avoid. A new one also ticks the kinds of food that it stands for, which the
// host can then untick.
pub fn with_words(needs: Needs, typed: [Text]) -> Needs {
  // Typing never loosens the diet or unticks a kind, and is never the choice to keep a name.
  claim result.diet == needs.diet and every food in needs.foods { result.foods.has(food) }
  claim every word in result.kept { needs.kept.has(word) }

  var words = List<Text>()
  for thing in typed.flat_map(it => things_named(it)) {
    if not words.has(thing) { words.push(thing) }
  }

  meant = words.filter(word => not needs.words.has(word)).flat_map(word => foods_meant_by(word))
  Needs {
    diet: needs.diet,
    foods: Food.all.filter(food => meant.has(food) or needs.foods.has(food)),
    kept: needs.kept.filter(word => words.has(word)),
    words,
  }
}

// Each word is a name that the page knows, or one that the host has chosen to keep.
pub spec fn is_settled(needs: Needs) -> Bool {
  every word in needs.words { foods_called(word) is not none or needs.kept.has(word) }
}

// The wording that the page doesn't understand, and that the host has yet to keep or remove.
pub fn unclear_words(needs: Needs) -> List<Text> {
  claim result.is_empty() == is_settled(needs)

  needs.words.filter(word => not needs.kept.has(word) and foods_called(word) is none)
}

// An older sheet may have a whole entry as one word, such as "severe kiwi". This adds the known
// names inside it. The rest stays whole until the host is asked, since a piece such as "i" would be
// found in nearly any ingredient.
pub fn with_hidden_names(needs: Needs) -> Needs {
  // No restriction is lost.
  claim every recipe: Recipe {
    if suits(recipe, result) { suits(recipe, needs) }
  }

  var names = List<Text>(), meant = List<Food>()
  for word in needs.words {
    for name in things_named(word) {
      foods = foods_called(name) else continue
      if needs.words.has(name) or names.has(name) { continue }
      names.push(name)

      // A name with spaces around it did tick its kinds, so if they're unticked, the host meant it.
      if not word.words().list().has(name) { meant.append(foods) }
    }
  }

  foods = needs.foods + Food.all.filter(food => meant.has(food) and not needs.foods.has(food))
  Needs { ..needs, foods, words: needs.words + names }
}

// The words as they would be if they were typed today. Only an older sheet's are any different.
pub fn taken_apart(needs: Needs) -> Needs { with_words(needs, needs.words) }

fn foods_meant_by(thing: Str) -> List<Food> { foods_called(thing) else [] }
