// Ways to narrow a gap without another dish. Each is tried on a copy of the sheet, and is offered
// only if it feeds more guests there.
import ./clock_time { Time }
import ./diet { Ingredient, Recipe }
import ./party { Course, Dish, Party, Servings, max_servings }
import ./plan { Plan, plan_course }

pub type Step = make_more(Dish, Servings) | serve_later(Time) | list_ingredients(Dish)

// `gain` is how many more would be fed. For listing ingredients, that's the most to hope for.
pub data Remedy { step: Step, gain: Int }

// The sure ones come first, in order of how much they help.
pub fn find_remedies(party: Party, plan: Plan) -> List<Remedy> {
  dishes = party.dishes.filter(dish => dish.course == plan.course)
  var found = dishes.filter_map(dish => make_more(party, plan, dish))
  if serve_later(party, plan, dishes) is some(remedy) { found.push(remedy) }
  found.append(dishes.filter_map(dish => list_ingredients(party, plan, dish)))
  found
    .filter(remedy => remedy.gain > 0)
    .sorted_by(remedy => (remedy.step is :list_ingredients(_), -remedy.gain))
}

// Each extra serving feeds one more guest until none helps, so the gain is also what to add.
fn make_more(party: Party, plan: Plan, dish: Dish) -> Remedy? {
  if plan.eaters_of(dish).size < dish.servings { return none }
  gain = served_with(party, Dish { ..dish, servings: max_servings }) - plan.served()
  Remedy { step: :make_more(dish, dish.servings + gain), gain }
}

// Finds the shortest wait that does the most good.
fn serve_later(party: Party, plan: Plan, dishes: [Dish]) -> Remedy? {
  arrivals = dishes.filter_map(dish => party.cook_of(dish)?.arrives)
  later = arrivals.filter(time => time > party.served_at(plan.course))
  best = try later.max_by(time => (served_if_at(copy party, plan.course, time), -time))
  Remedy { step: :serve_later(best), gain: served_if_at(party, plan.course, best) - plan.served() }
}

fn list_ingredients(party: Party, plan: Plan, dish: Dish) -> Remedy? {
  if dish.recipe.is_listed() { return none }
  gain = served_with(party, Dish { ..dish, recipe: at_best(dish.recipe) }) - plan.served()
  Remedy { step: :list_ingredients(dish), gain }
}

// The recipe as it would be if all that isn't known about it turned out to be harmless.
fn at_best(recipe: Recipe) -> Recipe {
  known = recipe.ingredients.map(it => Ingredient { ..it, foods: it.foods else [] })
  Recipe { ingredients: known + [Ingredient { name: "", foods: [] }], is_complete: true }
}

fn served_with(take party: Party, dish: Dish) -> Int {
  party.put_dish(dish) catch _ { panic("a dish on the sheet has lost its cook") }
  plan_course(party, dish.course).served()
}

fn served_if_at(take party: Party, course: Course, time: Time) -> Int {
  party.serve_at(course, time)
  plan_course(party, course).served()
}
