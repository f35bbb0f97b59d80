// Closes the gaps. A gap is all the servings that a course lacks, and it's closed by one or more
// asks, each for one dish from one cook. This gives them their needs and ideas, and makes dishes of
// them.
import ./asks {
  Ask, Cook, asked_of, divide, is_way_to_ask, is_within_limit, missing_servings, round_up,
  times_listed, times_unfed,
}
import ./buffet { fed, taken }
import ./cookbook { Idea, cookbook }
import ./diet { Needs, suits }
import ./meal { lay_out }
import ./party { Course, Dish, Guest, Party, max_servings }
import ./plan { Plan, can_serve, is_possible, is_worked_out, plan_course }
import ./recipe { Recipe }
import ./spelling { plain }

part gap_lemmas

pub fn find_asks(party: Party, plans: [Plan]) -> List<Ask> {
  claim every ask in result { ask.is_fair(party) and suits_its_guests(ask) }
  claim every ask in result { ask.is_rounded(party, asked_of(result, ask.cook)) }

  claim every course: Course {
    every guest: Guest {
      times_listed(result, course, guest) == times_unfed(plans, course, guest)
    }
  }

  // Nobody is asked to go past their limit, and no other way leaves fewer servings without a cook.
  claim every cook: Cook { is_within_limit(party, cook, asked_of(result, cook)) }
  claim every way: List<Cook> {
    if is_way_to_ask(party, missing_servings(party, plans), way) {
      asked_of(result, :nobody) <= way.count(it => it == :nobody)
    }
  }

  var asks = divide(party, missing_servings(party, plans))
  round_up(party, edit asks)
  var used = party.dishes.map(dish => plain(dish.name))
  for edit ask in asks {
    ask.needs = combined_needs(ask.guests)
    ask.ideas = ideas_for(ask, used)
    if ask.ideas.first() is some(idea) { used.push(plain(idea.name)) }
  }

  asks
}

spec fn suits_its_guests(ask: Ask) -> Bool {
  (every guest in ask.guests { includes(ask.needs, guest.needs) })
    and every idea in ask.ideas { idea.course == ask.course and suits(idea.recipe, ask.needs) }
}

// The dish is all that the ask's guests need, as any of the ideas is if its cook brings enough. It
// can do without the spare servings.
spec fn fills(party: Party, dish: Dish, ask: Ask) -> Bool {
  dish.course == ask.course
    and dish.servings >= ask.guests.size
    and suits(dish.recipe, ask.needs)
    and every cook in party.guests { dish.cook != cook.id or cook.arrives <= ask.deadline }
}

pub fn can_go_on_menu(ask: Ask) -> Bool { ask.cook is not :nobody and not ask.ideas.is_empty() }

// The ask's first idea, as a dish that its cook has yet to agree to.
pub fn dish_for(ask: Ask, id: Str) -> Dish? {
  claim (result is none) == (ask.cook is :nobody or ask.ideas.size == 0)
  claim if result is some(dish) {
    dish.servings == ask.guests.size + ask.spare
      and (if ask.cook is :guest(cook) { dish.cook == cook.id } else { dish.cook is none })
      and not dish.is_agreed
      and dish.course == ask.course
      and dish.recipe == ask.ideas[0].recipe
  }

  if not can_go_on_menu(ask) { return none }
  idea = ask.ideas[0]
  Dish { ..ask_as_dish(ask, id, idea.name, idea.recipe), is_agreed: false }
}

// A dish of the ask's course and size, from its cook.
pub fn ask_as_dish(ask: Ask, id: Str, name: Str, recipe: Recipe) -> Dish {
  // An ask that has no cook isn't held to the largest dish, so it may be more than a dish can hold.
  servings = if ask.cook is :nobody { min(ask.servings(), max_servings) } else { ask.servings() }
  Dish { id, name, course: ask.course, servings, cook: ask.cook.id(), recipe }
}

// Everyone who'd go without a course is in exactly one of its asks, and nobody else is in any.
pub proof fn the_hungry_are_asked_for_once(party: Party, course: Course, guest: Guest) {
  plans = lay_out(party).plans
  claim times_listed(find_asks(party, plans), course, guest)
    == Int(goes_without(plan_course(party, course), guest))

  unfed_once(party, plans, course, guest)
}

// The smallest dish changes no plate, no course's count, and nothing about who is asked for whom.
pub proof fn only_rounding_heeds_the_smallest_dish(party: Party, other: Party) {
  require other.differs_only_in_smallest_dish(party)

  plans = lay_out(party).plans
  claim lay_out(other) == lay_out(party)
  claim divide(other, missing_servings(other, plans))
    == divide(party, missing_servings(party, plans))
}

// So an older sheet's requests stay as they were sent.
pub proof fn a_smallest_dish_of_1_adds_nothing(party: Party, plans: [Plan]) {
  require party.smallest_dish == 1
  claim every ask in find_asks(party, plans) { ask.servings() == ask.guests.size }
}

spec fn goes_without(plan: Plan, guest: Guest) -> Bool {
  any place in plan.places { place.dish is none and place.guest == guest }
}

// `brought` has a dish for each of the course's asks.
pub proof fn the_asks_cover_the_course(
  party: Party,
  course: Course,
  brought: List<Dish>,
  mended: Party,
) {
  all = find_asks(party, lay_out(party).plans)
  asks = all.filter(ask => ask.course == course)

  require party.guests.size > 0 and is_brought(party, asks, brought, mended)
  require mended.served_at(course) == party.served_at(course)

  claim plan_course(mended, course).is_covered()

  (plan, after) = (plan_course(party, course), plan_course(mended, course))
  prove every place in plan.places {
    if place.dish is none {
      any ask in asks { ask.guests.has(place.guest) }
    }
  } by {
    the_hungry_are_asked_for_once(party, course, place.guest)
    is_in_an_ask(all, course, place.guest)
  }

  prove every picks: List<Size?> {
    if plan.follows(party, picks) { after.is_covered() }
  } by {
    prove plan.course == course and is_worked_out(mended, course)
    feeds_everyone(party, course, picks, asks, brought, mended)
  }
}

spec fn is_brought(party: Party, asks: [Ask], brought: [Dish], mended: Party) -> Bool {
  brought.size == asks.size
    and (every i, ask in asks { fills(party, brought[i], ask) })
    and mended.guests == party.guests
    and mended.dishes == party.dishes + brought
}

pub fn combined_needs(guests: [Guest]) -> Needs {
  claim every guest in guests { includes(result, guest.needs) }

  var needs = Needs {}
  for guest in guests { needs = both(needs, guest.needs) }

  needs
}

fn both(take a: Needs, b: Needs) -> Needs {
  claim includes(result, a) and includes(result, b)

  Needs {
    diet: if Int(a.diet) > Int(b.diet) { a.diet } else { b.diet },
    foods: a.foods + b.foods.filter(food => not a.foods.has(food)),
    words: a.words + b.words.filter(word => not a.words.has(word)),
    kept: a.kept + b.kept.filter(word => not a.kept.has(word)),
  }
}

spec fn includes(wide: Needs, narrow: Needs) -> Bool {
  Int(wide.diet) >= Int(narrow.diet)
    and (every food in narrow.foods { wide.foods.has(food) })
    and (every word in narrow.words { wide.words.has(word) })
}

// So a dish that's cooked to the combined needs suits every one of the guests.
pub proof fn wider_needs_are_safer(recipe: Recipe, wide: Needs, narrow: Needs) {
  claim if includes(wide, narrow) and suits(recipe, wide) { suits(recipe, narrow) }
}

// `used` has the names that are on the menu, or that lead an earlier ask.
fn ideas_for(ask: Ask, used: [Text]) -> List<Idea> {
  claim every idea in result { idea.course == ask.course and suits(idea.recipe, ask.needs) }

  suitable = cookbook.filter(idea => idea.course == ask.course and suits(idea.recipe, ask.needs))
  fresh = suitable.filter(idea => not used.has(plain(idea.name)))
  offered = if fresh.is_empty() { suitable } else { fresh }

  // People would rather cook something that they can taste.
  offered.sorted_by(idea => ask.cook is :guest(cook) and not suits(idea.recipe, cook.needs))
}
