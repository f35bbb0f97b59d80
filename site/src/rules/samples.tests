// Short ways for tests to make guests, dishes and parties. Each one's id is its name.
import ./clock_time { Time, at }
import ./diet { Ingredient, Needs, Recipe }
import ./food { Diet, Food }
import ./party { Dish, Guest, Party, Servings }

pub fn guest(
  name: Str,
  diet: Diet = :omnivore,
  avoids: List<Food> = [],
  arrives: Time = 18 * 60,
) -> Guest {
  Guest { id: name, name, needs: Needs { diet, foods: avoids }, arrives }
}

pub fn main_dish(
  name: Str,
  servings: Servings,
  has: List<Food> = [],
  cook: Text? = none,
  is_complete: Bool = true,
) -> Dish {
  recipe = Recipe { ingredients: [Ingredient { name: "filling", foods: has }], is_complete }
  Dish { id: name, name, course: :main, servings, cook, recipe }
}

// The mains are served at 7 pm.
pub fn party_of(guests: [Guest], dishes: [Dish]) -> Party {
  var made = Party("Supper")
  for one in guests { made.put_guest(one) }
  for dish in dishes { made.put_dish(dish) }
  made
}
