// Ways to narrow a gap without another dish. Each is tried on a copy of the sheet, and is offered
// only if it feeds more guests there.
import ./clock_time { Time }
import ./party { Course, Dish, Party, Servings }
import ./plan { Plan, feeds, plan_course }
import ./recipe { Ingredient, Recipe }
import ./what_if { gain_fits, less_feeds_no_more, stretching_is_enough }

pub type Step = make_more(Dish, Servings) | serve_later(Time) | list_ingredients(Dish)

// `gain` is how many more would be fed. For listing ingredients, that's the most to hope for.
pub data Remedy { step: Step, gain: Int }

// `served` is how many the course feeds now.
spec fn Remedy.keeps_its_word(self, party: Party, course: Course, served: Int) -> Bool {
  every mended: Party {
    every count: Size {
      if @step.leads_to(party, course, mended) and feeds(mended, course, count) {
        count == served + @gain
      }
    }
  }
}

// Nobody knows what a list will turn out to say, so that step promises nothing.
spec fn Step.leads_to(self, party: Party, course: Course, mended: Party) -> Bool {
  match self {
    :make_more(dish, servings) => mended.is_with_dish(party, Dish { ..dish, servings })
    :serve_later(time) => mended.is_with_time(party, course, time)
    :list_ingredients(_) => false
  }
}

spec fn keeps_order(party: Party, course: Course, time: Time) -> Bool {
  (course != :starter or time <= party.served_at(:main))
    and (course == :dessert or time <= party.served_at(:dessert))
}

// A dish may grow, but not past the largest dish, and its cook stays within their limit.
spec fn Step.is_within_limits(self, party: Party) -> Bool {
  :make_more(dish, servings) = self else return true
  total = party.servings_by(dish.cook) - dish.servings + servings
  dish.servings < servings <= party.largest_dish
    and if party.limit_of(dish.cook) is some(limit) { total <= limit }
}

pub proof fn a_remedy_feeds_as_many_as_it_says(
  party: Party,
  course: Course,
  remedy: Remedy,
  mended: Party,
) {
  require find_remedies(party, plan_course(party, course)).has(remedy)
  require remedy.step.leads_to(party, course, mended)
  claim plan_course(mended, course).served() == plan_course(party, course).served() + remedy.gain
}

pub proof fn advice_keeps_to_the_limits(party: Party, course: Course, remedy: Remedy) {
  require find_remedies(party, plan_course(party, course)).has(remedy)
  claim remedy.step.is_within_limits(party)
}

// The sure ones come first, in order of how much they help.
pub fn find_remedies(party: Party, plan: Plan) -> List<Remedy> {
  claim if feeds(party, plan.course, plan.served()) {
    every remedy in result {
      remedy.gain > 0 and remedy.keeps_its_word(party, plan.course, plan.served())
    }
  }

  // Advice never moves starters to after the mains, or a course to after the desserts.
  claim every remedy in result {
    if remedy.step is :serve_later(time) { keeps_order(party, plan.course, time) }
  }

  claim if feeds(party, plan.course, plan.served()) {
    every remedy in result { remedy.step.is_within_limits(party) }
  }

  dishes = party.dishes.filter(dish => dish.course == plan.course)
  var found = dishes.filter_map(dish => make_more(party, plan, dish))
  if serve_later(party, plan, dishes) is some(remedy) { found.push(remedy) }
  found.append(dishes.filter_map(dish => list_ingredients(party, plan, dish)))
  found
    .filter(remedy => remedy.gain > 0)
    .sorted_by(remedy => (remedy.step is :list_ingredients(_), -remedy.gain))
}

// Each extra serving feeds one more guest until none helps, so the gain is also what to add.
fn make_more(party: Party, plan: Plan, dish: Dish) -> Remedy? {
  claim if result is some(remedy)
      and party.dishes.has(dish)
      and feeds(party, dish.course, plan.served()) {
    remedy.keeps_its_word(party, dish.course, plan.served())
      and (remedy.gain <= 0 or remedy.step.is_within_limits(party))
  }

  claim if result is some(remedy) { remedy.step is :make_more(_, _) }

  if plan.eaters_of(dish).size < dish.servings { return none }
  most = try furthest_stretch(party, dish)
  gain = served_with(party, Dish { ..dish, servings: most }) - plan.served()
  servings: Servings = dish.servings + gain

  prove every trial: Party {
    if party.dishes.has(dish)
        and feeds(party, dish.course, plan.served())
        and trial.is_with_dish(party, Dish { ..dish, servings: most })
        and feeds(trial, dish.course, plan.served() + gain) {
      servings <= most
    }
  } by {
    gain_fits(party, trial, dish, most, plan.served(), plan.served() + gain)
  }

  // The dish was only tried at its largest, and the size that's offered does as well.
  prove every mended: Party {
    every count: Size {
      every trial: Party {
        if party.dishes.has(dish)
            and feeds(party, dish.course, plan.served())
            and mended.is_with_dish(party, Dish { ..dish, servings })
            and feeds(mended, dish.course, count)
            and trial.is_with_dish(party, Dish { ..dish, servings: most })
            and feeds(trial, dish.course, plan.served() + gain) {
          count == plan.served() + gain
        }
      }
    }
  } by {
    stretching_is_enough(party, mended, trial, dish, servings, most, plan.served(), count)
  }

  Remedy { step: :make_more(dish, servings), gain }
}

// This is none if there's no room for another serving.
fn furthest_stretch(party: Party, dish: Dish) -> Servings? {
  most = match party.limit_of(dish.cook) {
    some(limit) => min(party.largest_dish, dish.servings + limit - party.servings_by(dish.cook))
    none => party.largest_dish
  }

  if most > dish.servings { most } else { none }
}

// Finds the shortest wait that does the most good, of those that keep the courses in order.
fn serve_later(party: Party, plan: Plan, dishes: [Dish]) -> Remedy? {
  claim if result is some(remedy) { remedy.keeps_its_word(party, plan.course, plan.served()) }
  claim if result?.step is some(:serve_later(time)) { keeps_order(party, plan.course, time) }

  arrivals = dishes.filter_map(dish => party.cook_of(dish)?.arrives)
  later = arrivals.filter(
    time => time > party.served_at(plan.course) and not is_too_late(party, plan.course, time)
  )
  best = try later.max_by(time => (served_if_at(copy party, plan.course, time), -time))
  served = served_if_at(party, plan.course, best)

  // The sheet that the host ends up with feeds as many as the copy did.
  prove every mended: Party {
    every count: Size {
      every trial: Party {
        if mended.is_with_time(party, plan.course, best)
            and feeds(mended, plan.course, count)
            and trial.is_with_time(party, plan.course, best)
            and feeds(trial, plan.course, served) {
          count == served
        }
      }
    }
  } by {
    less_feeds_no_more(mended, trial, plan.course, count, served)
    less_feeds_no_more(trial, mended, plan.course, served, count)
  }

  Remedy { step: :serve_later(best), gain: served - plan.served() }
}

fn is_too_late(party: Party, course: Course, time: Time) -> Bool {
  match course {
    :starter => time > min(party.served_at(:main), party.served_at(:dessert))
    :main | :side => time > party.served_at(:dessert)
    :dessert => false
  }
}

fn list_ingredients(party: Party, plan: Plan, dish: Dish) -> Remedy? {
  claim if result is some(remedy) { remedy.step is :list_ingredients(_) }

  if dish.recipe.is_listed() { return none }
  gain = served_with(party, Dish { ..dish, recipe: at_best(dish.recipe) }) - plan.served()
  Remedy { step: :list_ingredients(dish), gain }
}

// The recipe as it would be if all that isn't known about it turned out to be harmless.
fn at_best(recipe: Recipe) -> Recipe {
  known = recipe.ingredients.map(it => Ingredient { ..it, foods: it.foods else [] })

  // An empty list never counts as listed, so this stands for whatever was left off. It has no name,
  // so that no word to avoid is found in it.
  the_rest = Ingredient { name: "", foods: [] }
  Recipe { ingredients: known + [the_rest], is_complete: true }
}

fn served_with(take party: Party, dish: Dish) -> Int {
  claim any trial: Party {
    trial.is_with_dish(old party, dish) and feeds(trial, dish.course, result)
  }

  party.put_dish(dish) catch _ { panic("a dish on the sheet has lost its cook") }
  plan_course(party, dish.course).served()
}

fn served_if_at(take party: Party, course: Course, time: Time) -> Int {
  claim any trial: Party {
    trial.is_with_time(old party, course, time) and feeds(trial, course, result)
  }

  party.serve_at(course, time)
  plan_course(party, course).served()
}
