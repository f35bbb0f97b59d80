// The kinds of food that someone may have to avoid, and the diets that rule them out.

pub table Food | label: Str {
  meat         | "meat"
  pork         | "pork"
  beef         | "beef"
  rennet       | "animal rennet"
  fish         | "fish"
  shellfish    | "shellfish"
  dairy        | "dairy"
  egg          | "egg"
  honey        | "honey"
  gluten       | "gluten"
  peanuts      | "peanuts"
  tree_nuts    | "tree nuts"
  soy          | "soy"
  sesame       | "sesame"
  mustard      | "mustard"
  celery       | "celery"
  alliums      | "onion/garlic"
  mushrooms    | "mushrooms"
  alcohol      | "alcohol"
}

// Each diet is stricter than the one before it.
pub table Diet | label: Str {
  omnivore     | "Omnivore"
  pescatarian  | "Pescatarian"
  vegetarian   | "Vegetarian"
  vegan        | "Vegan"
}

pub table rules_out(diet: Diet, food: Food) -> Bool {
  :omnivore             | _                                  => false
  _                     | :meat or :pork or :beef or :rennet => true
  :vegetarian or :vegan | :fish or :shellfish                => true
  :vegan                | :dairy or :egg or :honey           => true
  _                     | _                                  => false
}

// A dish for the strictest diet in a group will do for the rest of it.
claim every looser: Diet {
  every stricter: Diet {
    every food: Food {
      if Int(looser) <= Int(stricter) and rules_out(looser, food) { rules_out(stricter, food) }
    }
  }
}

// The host's ticking or unticking of one kind.
pub data Tick { food: Food, is_on: Bool }

pub fn Tick.applied_to(self, ticked: [Food]) -> List<Food> {
  claim result.has(@food) == @is_on
  claim every other: Food { other == @food or result.has(other) == ticked.has(other) }

  Food.all.filter(it => if it == @food { @is_on } else { ticked.has(it) })
}
