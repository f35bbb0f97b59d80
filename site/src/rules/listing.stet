// Keeps a dish's ingredients in step with the names that the host types, and with their answers.
import ./diet { Ingredient }
import ./food { Food }
import ./pantry { identify }

// `entered` has the names that the host has just typed, which may have been listed already.
pub fn with_names(before: [Ingredient], names: [Text], entered: [Text] = []) -> List<Ingredient> {
  claim result.size == names.size and every i, it in result { it.name == names[i] }

  // A name that stays keeps its contents. If it's entered again, it may gain kinds too.
  claim every it in result {
    before.has(it)
      or not is_among(before, it.name)
      or (entered.has(it.name) and any listed in before { builds_on(it, listed) })
  }

  // A new one has all that the pantry says. If the pantry doesn't know it, it's unknown, whatever
  // its words show or was said of another name.
  claim every it in result {
    is_among(before, it.name) or builds_on(it, identify(it.name))
  }

  // A name that's new or entered as another goes is a correction of it. The host's kinds stay on
  // it, or wait for its question, and are still theirs at the next correction.
  claim every it in result {
    every gone in before {
      every food: Food {
        if (entered.has(it.name) or not is_among(before, it.name))
            and not names.has(gone.name)
            and is_from_host(gone, food) {
          it.ticked.has(food) and (it.foods is none or it.contains(food))
        }
      }
    }
  }

  var added = List<Food>()
  for i, ingredient in before {
    invariant every gone in before[..i] {
      every food: Food {
        if not names.has(gone.name) and is_from_host(gone, food) { added.has(food) }
      }
    }

    if not names.has(ingredient.name) { added.append(added_to(ingredient)) }
  }

  names.map(name => match before.first_where(it => it.name == name) {
    none => with_kinds(identify(name), added)
    some(listed) => if entered.has(name) { with_kinds(listed, added) } else { listed }
  })
}

// Says what's in the ingredient that has this name. With none, it's unknown again.
pub fn with_answer(before: [Ingredient], name: Str, foods: List<Food>?) -> List<Ingredient> {
  // The answer counts for no other ingredient.
  claim result.size == before.size and every i, it in result {
    if before[i].name == name { it.name == name and it.foods == foods } else { it == before[i] }
  }

  // A kind is the host's from when they tick it until they untick it.
  claim every i, it in result {
    every food: Food {
      if it.name == name {
        it.ticked.has(food)
          == (it.contains(food) and (before[i].ticked.has(food) or not before[i].contains(food)))
      }
    }
  }

  before.map(it => if it.name == name { answered(it, foods) } else { it })
}

fn answered(ingredient: Ingredient, foods: List<Food>?) -> Ingredient {
  ticked =
    (foods else []).filter(food => ingredient.ticked.has(food) or not ingredient.contains(food))
  Ingredient { name: ingredient.name, foods, ticked }
}

spec fn is_among(ingredients: [Ingredient], name: Str) -> Bool {
  any it in ingredients { it.name == name }
}

// It has lost nothing, and is unknown just if it was before.
spec fn builds_on(now: Ingredient, earlier: Ingredient) -> Bool {
  now.name == earlier.name and (now.foods is none) == (earlier.foods is none) and every food: Food {
    (now.contains(food) or not earlier.contains(food))
      and (now.ticked.has(food) or not earlier.ticked.has(food))
  }
}

// An older sheet has no record of what was ticked, but a kind that the pantry doesn't give was.
spec fn is_from_host(ingredient: Ingredient, food: Food) -> Bool {
  ingredient.ticked.has(food)
    or (ingredient.contains(food) and not identify(ingredient.name).contains(food))
}

fn added_to(ingredient: Ingredient) -> List<Food> {
  claim every food: Food { result.has(food) == is_from_host(ingredient, food) }

  typical = identify(ingredient.name)
  Food.all.filter(food => {
    ingredient.ticked.has(food) or (ingredient.contains(food) and not typical.contains(food))
  })
}

fn with_kinds(ingredient: Ingredient, added: [Food]) -> Ingredient {
  claim builds_on(result, ingredient)
  claim every food in added {
    result.ticked.has(food) and (result.foods is none or result.contains(food))
  }

  ticked = Food.all.filter(food => ingredient.ticked.has(food) or added.has(food))
  if ingredient.foods is none { return Ingredient { ..ingredient, ticked } }
  foods = Food.all.filter(food => ingredient.contains(food) or added.has(food))
  Ingredient { ..ingredient, foods, ticked }
}
