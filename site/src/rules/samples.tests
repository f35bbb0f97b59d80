// Short ways for tests to make guests, dishes and parties. Each one's id is its name.
import ./clock_time { Time, at }
import ./diet { Ingredient, Needs, Recipe }
import ./food { Diet, Food }
import ./party { Dish, Guest, Limit, Party, Servings }

pub fn guest(
  name: Str,
  diet: Diet = :omnivore,
  avoids: List<Food> = [],
  arrives: Time = 18 * 60,
  limit: Limit? = none,
) -> Guest {
  Guest { id: name, name, needs: Needs { diet, foods: avoids }, arrives, limit }
}

pub fn main_dish(
  name: Str,
  servings: Servings,
  has: List<Food> = [],
  cook: Text? = none,
  is_complete: Bool = true,
) -> Dish {
  recipe = Recipe { ingredients: [Ingredient { name: "filling", foods: has }], is_complete }
  Dish { id: name, name, course: :main, servings, cook, recipe }
}

// The mains are served at 7 pm.
pub fn party_of(guests: [Guest], dishes: [Dish]) -> Party {
  var made = Party("Supper")
  for one in guests { made.put_guest(one) }
  for dish in dishes { made.put_dish(dish) }
  made
}

// G1, G2 and so on.
pub fn numbered_guests(count: Size) -> List<Guest> { List.filled_by(count, i => guest("G{i + 1}")) }

// Generated parties draw on few foods, times and servings, so that guests have to compete.
pub type Choice = Int where 0 <= it <= 3
pub data GuestSeed { diet: Diet, avoids: Choice, lateness: Choice }
pub data DishSeed { has: Choice, servings: Choice, cook: Choice, is_complete: Bool }

const few_foods: List<List<Food>> = [[], [:gluten], [:dairy], [:meat]]

pub fn grow_party(guest_seeds: [GuestSeed], dish_seeds: [DishSeed]) -> Party {
  var made = Party("Supper")
  for i, seed in guest_seeds {
    arrives = 18 * 60 + 40 * seed.lateness
    made.put_guest(
      guest("guest {i}", diet: seed.diet, avoids: few_foods[seed.avoids], arrives: arrives)
    )
  }

  for i, seed in dish_seeds {
    dish = main_dish(
      "dish {i}",
      seed.servings + 1,
      has: few_foods[seed.has],
      is_complete: seed.is_complete,
    )
    made.put_dish(Dish { ..dish, cook: made.guests.get(seed.cook)?.id })
  }

  made
}

pub data LimitSeed { guests: [Choice?; 6], host: Choice?, largest_dish: Choice }

pub fn with_limits(take party: Party, seed: LimitSeed) -> Party {
  for i, one in copy party.guests {
    party.put_guest(Guest { ..one, limit: seed.guests[i].map(it => it * it) })
  }

  party.host_limit = seed.host.map(it => it * it)
  party.largest_dish = seed.largest_dish + 1
  party
}
