// Whether what's in a dish suits what a person eats.
import ./entry { is_looked_for }
import ./food { Diet, Food, rules_out }
import ./matching { is_named_by, refuses }
import ./recipe { Ingredient, Recipe }

// `words` are the things to avoid that were typed, such as kiwi. Most are matched by name. `kept`
// has those that the page doesn't understand, but that the host has chosen to have looked for.
pub data Needs {
  diet: Diet = :omnivore,
  foods: List<Food> = [],
  words: List<Text> = [],
  kept: List<Text> = [],
}

pub fn Needs.is_restricted(self) -> Bool {
  @diet != :omnivore or not @foods.is_empty() or @words.any(word => is_looked_for(word))
}

pub fn Needs.avoids(self, food: Food) -> Bool {
  rules_out(@diet, food) or @foods.has(food) or (food is :pork | :beef and @foods.has(:meat))
}

pub fn Needs.objects_to(self, ingredient: Ingredient) -> Bool {
  // There's no objection without a reason.
  claim if result {
    (any food: Food { ingredient.contains(food) and @avoids(food) })
      or any word in @words { is_named_by(ingredient, word) }
  }

  (ingredient.foods is some(known) and known.any(food => @avoids(food)))
    or @words.any(word => refuses(word, ingredient))
}

pub fn suits(recipe: Recipe, needs: Needs) -> Bool {
  spec has_restriction = needs.diet != :omnivore
    or needs.foods.size > 0
    or (any word in needs.words { is_looked_for(word) })
  spec has_unlisted = not recipe.is_complete
    or recipe.ingredients.size == 0
    or (any ingredient in recipe.ingredients { ingredient.foods is none })

  // A dish with unlisted ingredients never suits someone with a restriction.
  claim if has_restriction and has_unlisted { not result }

  // Nor does one with an ingredient that they named. This doesn't rely on `objects_to`.
  claim if result { is_free_of_names(recipe, needs) }

  // Nothing is refused without a reason.
  claim if not has_restriction { result }
  claim if not has_unlisted {
    result == every ingredient in recipe.ingredients { not needs.objects_to(ingredient) }
  }

  not needs.is_restricted()
    or (recipe.is_listed() and not recipe.ingredients.any(it => needs.objects_to(it)))
}

// The harm that must never happen, written without the helpers that `suits` calls.
pub proof fn nobody_is_offered_what_they_avoid(recipe: Recipe, needs: Needs, food: Food) {
  require suits(recipe, needs)
  require any it in recipe.ingredients { it.foods is some(known) and known.has(food) }
  claim not needs.foods.has(food)
  claim if food is :meat | :pork | :beef { needs.diet == :omnivore and not needs.foods.has(:meat) }
  claim if food is :rennet { needs.diet == :omnivore }
  claim if food is :fish | :shellfish { needs.diet is :omnivore | :pescatarian }
  claim if food is :dairy | :egg | :honey { needs.diet != :vegan }
}

// No ingredient is one that's avoided by name, such as kiwi.
pub spec fn is_free_of_names(recipe: Recipe, needs: Needs) -> Bool {
  every word in needs.words {
    every ingredient in recipe.ingredients {
      not is_named_by(ingredient, word) and (ingredient.name != word or not is_looked_for(word))
    }
  }
}

// The strictest diet that a dish suits. For an unlisted dish, that's the omnivore's.
pub fn strictest_diet(recipe: Recipe) -> Diet {
  claim suits(recipe, Needs { diet: result })

  // The cook is asked to keep to this, so it's no looser than any eater's diet.
  claim every diet: Diet {
    if suits(recipe, Needs { diet }) { Int(diet) <= Int(result) }
  }

  Diet.all.last_where(diet => suits(recipe, Needs { diet })) else :omnivore
}
