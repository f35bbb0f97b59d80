// The dishes that each course still needs, with ideas for them.
import ./asks { Ask, divide, missing_servings, times_listed }
import ./cookbook { Idea, cookbook }
import ./diet { Needs, Recipe, plain, suits }
import ./party { Course, Dish, Guest, Party }
import ./plan { Plan, plan_course }

pub fn find_asks(party: Party, plans: [Plan]) -> List<Ask> {
  claim every ask in result { ask.is_fair(party) and has_suitable_ideas(ask) }

  // Everyone who'd go without a course is in exactly one of its asks, and nobody else is in any.
  claim if plans == Course.all.map(course => plan_course(party, course)) {
    every plan in plans {
      every guest: Guest {
        times_listed(result, plan.course, guest) == Int(plan.hungry().has(guest))
      }
    }
  }

  var asks = divide(party, missing_servings(party, plans))
  var used = party.dishes.map(dish => plain(dish.name))
  for edit ask in asks {
    ask.ideas = ideas_for(ask, used)
    if ask.ideas.first() is some(idea) { used.push(plain(idea.name)) }
  }

  asks
}

spec fn has_suitable_ideas(ask: Ask) -> Bool {
  every idea in ask.ideas {
    idea.course == ask.course and suits(idea.recipe, combined_needs(ask.guests))
  }
}

// The dish is all that was asked for, as any of the ideas is if its cook brings enough.
spec fn fills(party: Party, dish: Dish, ask: Ask) -> Bool {
  dish.course == ask.course
    and dish.servings >= ask.guests.size
    and suits(dish.recipe, combined_needs(ask.guests))
    and every cook in party.guests { dish.cook != cook.id or cook.arrives <= ask.deadline }
}

// The ask's first idea, as a dish that its cook has yet to agree to.
pub fn dish_for(ask: Ask, id: Str) -> Dish? {
  claim (result is none) == (ask.cook is :nobody or ask.ideas.size == 0)
  claim if result is some(dish) {
    dish.servings == ask.guests.size and dish.cook == ask.cook.id() and not dish.is_agreed
  }

  if ask.cook is :nobody { return none }
  idea = try ask.ideas.first()
  Dish {
    id,
    name: idea.name,
    course: ask.course,
    servings: ask.guests.size,
    cook: ask.cook.id(),
    recipe: idea.recipe,
    is_agreed: false,
  }
}

// `brought` has a dish for each of the course's asks.
pub proof fn the_asks_cover_the_course(
  party: Party,
  course: Course,
  brought: List<Dish>,
  mended: Party,
) {
  plans = Course.all.map(it => plan_course(party, it))
  asks = find_asks(party, plans).filter(ask => ask.course == course)

  require party.guests.size > 0 and brought.size == asks.size
  require every i, ask in asks { fills(party, brought[i], ask) }
  require mended.guests == party.guests and mended.dishes == party.dishes + brought
  require mended.served_at(course) == party.served_at(course)

  claim plan_course(mended, course).is_covered()
}

pub fn combined_needs(guests: [Guest]) -> Needs {
  claim every guest in guests { includes(result, guest.needs) }

  var needs = Needs {}
  for guest in guests { needs = both(needs, guest.needs) }

  needs
}

fn both(take a: Needs, b: Needs) -> Needs {
  claim includes(result, a) and includes(result, b)

  Needs {
    diet: if Int(a.diet) > Int(b.diet) { a.diet } else { b.diet },
    foods: a.foods + b.foods.filter(food => not a.foods.has(food)),
    words: a.words + b.words.filter(word => not a.words.has(word)),
    kept: a.kept + b.kept.filter(word => not a.kept.has(word)),
  }
}

spec fn includes(wide: Needs, narrow: Needs) -> Bool {
  Int(wide.diet) >= Int(narrow.diet)
    and (every food in narrow.foods { wide.foods.has(food) })
    and (every word in narrow.words { wide.words.has(word) })
}

// So a dish that's cooked to the combined needs suits every one of the guests.
pub proof fn wider_needs_are_safer(recipe: Recipe, wide: Needs, narrow: Needs) {
  claim if includes(wide, narrow) and suits(recipe, wide) { suits(recipe, narrow) }
}

// `used` has the names that are on the menu, or that lead an earlier ask.
fn ideas_for(ask: Ask, used: [Text]) -> List<Idea> {
  claim every idea in result {
    idea.course == ask.course and suits(idea.recipe, combined_needs(ask.guests))
  }

  needs = combined_needs(ask.guests)
  suitable = cookbook.filter(idea => idea.course == ask.course and suits(idea.recipe, needs))
  fresh = suitable.filter(idea => not used.has(plain(idea.name)))
  offered = if fresh.is_empty() { suitable } else { fresh }

  // People would rather cook something that they can taste.
  offered.sorted_by(idea => ask.cook is :guest(cook) and not suits(idea.recipe, cook.needs))
}
