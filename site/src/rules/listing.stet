// Keeps a dish's ingredients in step with the names that the host types.
import ./diet { Ingredient }
import ./food { Food }
import ./pantry { identify }

pub fn with_names(before: [Ingredient], names: [Text]) -> List<Ingredient> {
  claim result.size == names.size and every i, it in result { it.name == names[i] }

  // A name that stays keeps its contents.
  claim every it in result {
    before.has(it) or not any other in before { other.name == it.name }
  }

  // A new one that the pantry doesn't know is unknown, whatever its words show.
  claim every it in result {
    before.has(it) or (it.foods is none) == (identify(it.name).foods is none)
  }

  // A name that comes as another goes is a correction of it. Unless the host is to be asked what's
  // in it, it has each kind that they had added.
  claim every it in result {
    every gone in before {
      every food: Food {
        if not before.has(it) and not names.has(gone.name) and gone.contains(food) {
          it.foods is none or it.contains(food) or identify(gone.name).contains(food)
        }
      }
    }
  }

  var added = List<Food>()
  for i, ingredient in before {
    invariant every gone in before[..i] {
      every food: Food {
        if not names.has(gone.name) and gone.contains(food) {
          added.has(food) or identify(gone.name).contains(food)
        }
      }
    }

    if not names.has(ingredient.name) { added.append(added_to(ingredient)) }
  }

  names.map(
    name => before.first_where(it => it.name == name) else with_kinds(identify(name), added)
  )
}

fn added_to(ingredient: Ingredient) -> List<Food> {
  claim every food: Food {
    result.has(food) == (ingredient.contains(food) and not identify(ingredient.name).contains(food))
  }

  typical = identify(ingredient.name)
  Food.all.filter(food => ingredient.contains(food) and not typical.contains(food))
}

fn with_kinds(ingredient: Ingredient, added: [Food]) -> Ingredient {
  claim result.name == ingredient.name and (result.foods is none) == (ingredient.foods is none)
  claim result.foods is none or every food in added { result.contains(food) }

  if ingredient.foods is none { return ingredient }
  foods = Food.all.filter(food => ingredient.contains(food) or added.has(food))
  Ingredient { ..ingredient, foods }
}
