// Makes sense of what a host types as something to avoid. Taken as it stands, "nut allergy" would
// match no ingredient, and "milk" would let butter past.
import ./diet { Needs, plain, spellings }
import ./food { Diet, Food, rules_out }
import ./pantry { identify }

const padding: List<Text> = [
  "allergic", "allergies", "allergy", "free", "intolerance", "intolerant", "no", "to",
]

// Replaces the words to avoid. A new one also ticks the kinds of food that it stands for, which the
// host can then untick.
pub fn with_words(needs: Needs, typed: [Text]) -> Needs {
  var words = List<Text>()
  for thing in typed.flat_map(it => things_named(it)) {
    if not words.has(thing) { words.push(thing) }
  }

  meant = words.filter(word => not needs.words.has(word)).flat_map(word => foods_meant_by(word))
  Needs {
    diet: needs.diet,
    foods: Food.all.filter(food => meant.has(food) or needs.foods.has(food)),
    words,
  }
}

// Gives "kiwi" and "figs" for "No kiwi or figs".
fn things_named(typed: Str) -> List<Text> {
  kept = plain(typed).words().list().filter(word => not padding.has(word))
  marked = kept.map(word => if word is "and" | "or" | "&" { "/" } else { "{word}" }).join(" ")
  marked.split('/').list().map(part => "{part.trim()}").filter(part => not part.is_empty())
}

fn foods_meant_by(thing: Str) -> List<Food> {
  foods_called(thing) else thing.words().list().flat_map(word => foods_called(word) else [])
}

fn foods_called(name: Str) -> List<Food>? {
  if name == "lactose" { return [:dairy] }
  if name is "celiac" | "coeliac" { return [:gluten] }
  if Diet.from_name(name) is some(diet) { return Food.all.filter(food => rules_out(diet, food)) }
  if Food.all.first_where(food => spellings(food.label).has(name)) is some(food) { return [food] }
  identify(name).foods
}
