// Short ways for tests to make guests, dishes and parties. Each one's id is its name.
import ./clock_time { Time, at }
import ./diet { Needs }
import ./food { Diet, Food }
import ./pantry { recipe_of }
import ./party { Course, Dish, Guest, Limit, Party, Servings }
import ./recipe { Ingredient, Recipe }

pub fn guest(
  name: Str,
  diet: Diet = :omnivore,
  avoids: List<Food> = [],
  arrives: Time = 18 * 60,
  limit: Limit? = none,
) -> Guest {
  Guest { id: name, name, needs: Needs { diet, foods: avoids }, arrives, limit }
}

// A complete recipe of one ingredient, which has just these kinds whatever the pantry says.
pub fn recipe_with(name: Str, foods: List<Food>) -> Recipe {
  Recipe { ingredients: [Ingredient { name, foods }], is_complete: true }
}

pub fn main_dish(
  name: Str,
  servings: Servings,
  has: List<Food> = [],
  cook: Text? = none,
  is_complete: Bool = true,
) -> Dish {
  recipe = Recipe { ingredients: [Ingredient { name: "filling", foods: has }], is_complete }
  Dish { id: name, name, course: :main, servings, cook, recipe }
}

// A complete main of these ingredients, with what the pantry says is in them.
pub fn main_of(name: Str, servings: Servings, ingredients: Str, cook: Text? = none) -> Dish {
  Dish { ..main_dish(name, servings, cook: cook), recipe: recipe_of(ingredients) }
}

// The mains are served at 7 pm.
pub fn party_of(guests: [Guest], dishes: [Dish]) -> Party {
  var made = Party("Supper")
  for one in guests { made.put_guest(one) }
  for dish in dishes { made.put_dish(dish) }
  made
}

// G1, G2 and so on.
pub fn numbered_guests(count: Size) -> List<Guest> { List.filled_by(count, i => guest("G{i + 1}")) }

// Generated parties draw on few foods, times and servings, so that guests have to compete.
pub type Choice = Int where 0 <= it <= 3
pub data GuestSeed { diet: Diet, avoids: Choice, lateness: Choice }
pub data DishSeed { has: Choice, servings: Choice, cook: Choice, is_complete: Bool }

const few_foods: List<List<Food>> = [[], [:gluten], [:dairy], [:meat]]

pub fn grow_party(guest_seeds: [GuestSeed], dish_seeds: [DishSeed]) -> Party {
  var made = Party("Supper")
  for i, seed in guest_seeds {
    arrives = 18 * 60 + 40 * seed.lateness
    made.put_guest(
      guest("guest {i}", diet: seed.diet, avoids: few_foods[seed.avoids], arrives: arrives)
    )
  }

  for i, seed in dish_seeds {
    dish = main_dish(
      "dish {i}",
      seed.servings + 1,
      has: few_foods[seed.has],
      is_complete: seed.is_complete,
    )
    made.put_dish(Dish { ..dish, cook: made.guests.get(seed.cook)?.id })
  }

  made
}

pub data LimitSeed {
  guests: [Choice?; 6],
  host: Choice?,
  smallest_dish: Choice,
  largest_dish: Choice,
}

pub fn with_limits(take party: Party, seed: LimitSeed) -> Party {
  for i, one in copy party.guests {
    party.put_guest(Guest { ..one, limit: seed.guests[i].map(it => it * it) })
  }

  party.host_limit = seed.host.map(it => it * it)
  party.smallest_dish = seed.smallest_dish + 1
  party.largest_dish = seed.largest_dish + 1
  party
}

// The host brings plenty of everything but a main.
pub fn party_without_mains(guests: [Guest]) -> Party {
  courses: List<Course> = [:starter, :side, :dessert]
  party_of(guests, courses.map(course => Dish {
    ..main_dish("Rice {course.noun}", 30),
    course,
    recipe: recipe_of("rice"),
  }))
}

// G1 isn't cooking, G12 is vegan and G23 avoids gluten.
pub fn party_of_23() -> Party {
  var party = party_without_mains(numbered_guests(23))
  party.put_guest(guest("G1", limit: 0))
  party.put_guest(guest("G12", diet: :vegan))
  party.put_guest(guest("G23", avoids: [:gluten]))
  party
}

// Ann and the host can each cook 2 more, and the rest aren't cooking.
pub fn party_short_of_cooks() -> Party {
  others = ["Bo", "Cy", "Di", "Ed"].map(name => guest(name, limit: 0))
  var party = party_without_mains([guest("Ann", limit: 2)] + others)
  party.host_limit = 92
  party
}

// Ann can cook 1, Bo comes at 7:30, and Cy and the host aren't cooking.
pub fn party_with_late_cook() -> Party {
  var party = party_without_mains([
    guest("Ann", limit: 1),
    guest("Bo", arrives: at(19, 30)),
    guest("Cy", limit: 0),
  ])
  party.host_limit = 0
  party
}

// The dishes are of any course, and the courses are in any order.
pub data FeastSeed {
  guests: [GuestSeed; 6],
  dishes: [(DishSeed, Course); 4],
  times: [Choice; 4],
  limits: LimitSeed,
}

pub fn grow_feast(seed: FeastSeed) -> Party {
  var party = grow_party(seed.guests, seed.dishes.map(it => it.0))
  for i, dish in copy party.dishes {
    party.put_dish(Dish {
      ..dish,
      course: seed.dishes[i].1,
      cook: if i == 0 { none } else { dish.cook },
    })
  }

  for i, course in Course.all { party.serve_at(course, at(18, 0) + 40 * seed.times[i]) }

  with_limits(party, seed.limits)
}
