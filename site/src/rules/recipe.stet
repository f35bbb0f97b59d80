// What a dish is made of, as far as that's known.
import ./food { Food }

// `foods` is none until the pantry or the host has said what the ingredient contains. `ticked` has
// the kinds that the host gave it under any name, which outlast a correction to an unknown one.
pub data Ingredient { name: Text, foods: List<Food>? = none, ticked: List<Food> = [] }

// `is_complete` is the cook's word that nothing has been left off the list.
pub data Recipe { ingredients: List<Ingredient> = [], is_complete: Bool = false }

// No dish is made of nothing, so an empty list isn't believed even if it's called complete.
pub fn Recipe.is_listed(self) -> Bool {
  // A card's warning goes by this too.
  claim result
    == (@is_complete and @ingredients.size > 0 and not any it in @ingredients { it.foods is none })

  @is_complete and not @ingredients.is_empty() and @ingredients.all(it => it.foods is not none)
}

// The kinds of food that the dish is known to contain.
pub fn Recipe.foods(self) -> List<Food> {
  // A dish's card leaves out no kind that an ingredient has, and makes none up.
  claim every food: Food {
    result.has(food) == any it in @ingredients { it.foods is some(known) and known.has(food) }
  }

  Food.all.filter(food => @ingredients.any(it => it.contains(food)))
}

pub fn Recipe.unknown_names(self) -> List<Text> {
  @ingredients.filter(it => it.foods is none).map(it => it.name)
}

pub fn Ingredient.contains(self, food: Food) -> Bool { @foods is some(known) and known.has(food) }
