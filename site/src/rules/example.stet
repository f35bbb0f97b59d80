// The sheet that a first visit shows. It has plenty of food, and the usual gaps: a dish with no
// list, a cook who's late, and a heap of desserts with nothing for the vegan.
import ./clock_time { Time, at }
import ./diet { Needs }
import ./pantry { recipe_of }
import ./party { Course, Dish, Guest, Party, Servings }
import ./recipe { Recipe }

pub fn example_party() -> Party {
  var party = Party("Harvest supper")
  for one in guests() { party.put_guest(one) }
  for one in dishes() {
    party.put_dish(one) catch _ { panic("a cook in the example isn't a guest") }
  }

  party
}

fn guests() -> List<Guest> {
  [
    guest("Priya", at(18, 0), Needs { diet: :vegan }),
    guest("Tom", at(18, 0), Needs {}),
    guest("Maya", at(18, 15), Needs { diet: :vegetarian, foods: [:gluten] }),
    guest("Jonas", at(18, 15), Needs { foods: [:peanuts, :tree_nuts] }),
    guest("Farah", at(18, 0), Needs { foods: [:pork, :alcohol] }),
    guest("Hana", at(18, 15), Needs { diet: :pescatarian }),
    guest("Rosa", at(18, 30), Needs {}),
    guest("Sam", at(18, 30), Needs { foods: [:dairy] }),
    guest("Ben", at(18, 30), Needs {}),
    guest("Leo", at(19, 30), Needs {}),
  ]
}

fn dishes() -> List<Dish> {
  [
    dish(:starter, "Bruschetta", 6, "Hana", recipe_of("baguette, tomatoes, garlic, basil")),
    dish(:starter, "Deviled eggs", 6, "Farah", recipe_of("eggs, mayonnaise, paprika")),
    dish(:main, "Lasagna", 8, "Tom", recipe_of("beef, pasta, tomatoes, onion, mozzarella")),
    dish(:main, "Mushroom risotto", 4, "Maya", recipe_of("rice, mushrooms, butter, white wine")),
    dish(:main, "Famous chili", 6, "Rosa", Recipe {}),
    dish(:side, "Green salad", 6, none, recipe_of("lettuce, cucumber, olive oil, lemon")),
    dish(:side, "Roast potatoes", 8, "Leo", recipe_of("potatoes, olive oil, rosemary, salt")),
    dish(:dessert, "Brownies", 12, "Jonas", recipe_of("chocolate, butter, eggs, flour, sugar")),
    dish(:dessert, "Pavlova", 8, none, recipe_of("egg whites, sugar, cream, raspberries")),
    dish(:dessert, "Honeyed pears", 6, "Sam", recipe_of("pears, honey, walnuts")),
  ]
}

fn guest(name: Str, arrives: Time, needs: Needs) -> Guest {
  Guest { id: name, name, arrives, needs }
}

fn dish(course: Course, name: Str, servings: Servings, cook: Text?, recipe: Recipe) -> Dish {
  Dish { id: name, name, course, servings, cook, recipe }
}
