// Makes sense of what a host types as something to avoid. Taken as it stands, "nut allergy" would
// match no ingredient, and "milk" would let butter past.
import ./diet { Needs }
import ./entry { foods_called, things_named }
import ./food { Food }

// Replaces the words to avoid. A new one also ticks the kinds of food that it stands for, which the
// host can then untick.
pub fn with_words(needs: Needs, typed: [Text]) -> Needs {
  var words = List<Text>()
  for thing in typed.flat_map(it => things_named(it)) {
    if not words.has(thing) { words.push(thing) }
  }

  meant = words.filter(word => not needs.words.has(word)).flat_map(word => foods_meant_by(word))
  Needs {
    diet: needs.diet,
    foods: Food.all.filter(food => meant.has(food) or needs.foods.has(food)),
    kept: needs.kept.filter(word => words.has(word)),
    words,
  }
}

// The wording that the page doesn't understand, and that the host has yet to keep or remove.
pub fn unclear_words(needs: Needs) -> List<Text> {
  needs.words.filter(word => not needs.kept.has(word) and foods_called(word) is none)
}

fn foods_meant_by(thing: Str) -> List<Food> { foods_called(thing) else [] }
