// The question of what's in an ingredient, and the kinds of food that are ticked in it.
import ./entry { foods_called, holds_name, is_a_diet, things_named }
import ./food { Diet, Food }
import ./pantry { foods_named }
import ./recipe { Ingredient }

// `from_name` has the kinds that were ticked for the host, who has to confirm or change them.
pub data Question { name: Text, ticks: List<Food>, from_name: List<Food> = [] }

// Meat may be pork or beef, until the host says that it isn't.
const any_meat: List<Food> = [:meat, :pork, :beef]

pub fn ask_about(ingredient: Ingredient) -> Question {
  claim result.name == ingredient.name

  // An answer stands, whatever the name says.
  claim if ingredient.foods is some(answer) { result.ticks == answer }

  // Without one, each kind that the name shows is ticked.
  claim every part: Text {
    every food: Food {
      if ingredient.foods is none and holds_name(ingredient.name, part) and shows(part, food) {
        result.ticks.has(food)
      }
    }
  }

  // So is each that the host ticked before they corrected the name.
  claim every food in ingredient.ticked { ingredient.foods is not none or result.ticks.has(food) }

  name = ingredient.name
  if ingredient.foods is some(ticks) { return Question { name, ticks } }
  from_name = kinds_among(things_named(name))
  ticks = Food.all.filter(food => from_name.has(food) or ingredient.ticked.has(food))
  Question { name, ticks, from_name }
}

fn kinds_among(parts: [Text]) -> List<Food> {
  claim every food: Food {
    result.has(food) == any part in parts { shows(part, food) }
  }

  var shown = List<Food>()
  for i, part in parts {
    invariant every food: Food {
      shown.has(food) == any earlier in parts[..i] { shows(earlier, food) }
    }

    shown.append(kinds_shown_by(part))
  }

  Food.all.filter(food => shown.has(food))
}

spec fn shows(part: Str, food: Food) -> Bool {
  Diet.from_name(part) is none
    and part is not "celiac" | "coeliac"
    and ((foods_called(part) is some(kinds) and kinds.has(food))
      or (foods_named(part) is some(shelved) and shelved.has(food))
      or (part == "meat" and food is :meat | :pork | :beef))
}

// To avoid pork isn't to avoid all meat, but what's made of pork has meat, as its shelf says.
fn kinds_shown_by(part: Str) -> List<Food> {
  claim every food: Food { result.has(food) == shows(part, food) }

  if is_a_diet(part) { return [] }
  kinds = (foods_called(part) else []) + (foods_named(part) else [])
  if part == "meat" { kinds + any_meat } else { kinds }
}

// The question once the host has changed its ticks to these.
pub fn Question.with_ticks(self, chosen: [Food]) -> Question {
  claim result.name == @name and every food in chosen { result.ticks.has(food) }

  // Ticking meat is never taken to mean that it's neither pork nor beef.
  spec ticks_meat = chosen.has(:meat) and not @ticks.has(:meat)
  spec names_no_meat = not chosen.has(:pork) and not chosen.has(:beef)
  claim if ticks_meat and names_no_meat { result.ticks.has(:pork) and result.ticks.has(:beef) }

  // In all else the host is believed.
  claim every food in result.ticks {
    chosen.has(food) or (ticks_meat and names_no_meat and food is :pork | :beef)
  }

  is_any_meat =
    chosen.has(:meat) and not @ticks.has(:meat) and not chosen.any(it => it is :pork | :beef)
  ticks = Food.all.filter(food => chosen.has(food) or (is_any_meat and any_meat.has(food)))
  Question { ..self, ticks }
}
