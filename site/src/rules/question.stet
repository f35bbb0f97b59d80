// The question of what's in an ingredient, and the kinds of food that are ticked in it.
import ./diet { Ingredient }
import ./entry { foods_called, holds_name, is_a_diet, things_named }
import ./food { Diet, Food }
import ./pantry { foods_named }

// `from_name` has the kinds that were ticked for the host, who has to confirm or change them.
pub data Question { name: Text, ticks: List<Food>, from_name: List<Food> = [] }

pub fn ask_about(ingredient: Ingredient) -> Question {
  claim result.name == ingredient.name

  // An answer stands, whatever the name says.
  claim if ingredient.foods is some(answer) { result.ticks == answer }

  // Without one, each kind that the name shows is ticked.
  claim every part: Text {
    every food: Food {
      if ingredient.foods is none and holds_name(ingredient.name, part) and shows(part, food) {
        result.ticks.has(food)
      }
    }
  }

  name = ingredient.name
  if ingredient.foods is some(ticks) { return Question { name, ticks } }
  parts = things_named(name)
  from_name = Food.all.filter(food => parts.any(part => kinds_shown_by(part).has(food)))
  Question { name, ticks: from_name, from_name }
}

spec fn shows(part: Str, food: Food) -> Bool {
  Diet.from_name(part) is none
    and part is not "celiac" | "coeliac"
    and ((foods_called(part) is some(kinds) and kinds.has(food))
      or (foods_named(part) is some(shelved) and shelved.has(food)))
}

// To avoid pork isn't to avoid all meat, but what's made of pork has meat, as its shelf says.
fn kinds_shown_by(part: Str) -> List<Food> {
  claim every food: Food { result.has(food) == shows(part, food) }

  if is_a_diet(part) { return [] }
  (foods_called(part) else []) + (foods_named(part) else [])
}
