// The dish that each course still needs, and who might bring it.
import ./buffet { fed, taken }
import ./clock_time { Time }
import ./cookbook { Idea, cookbook }
import ./diet { Needs, Recipe, plain, suits }
import ./party { Course, Dish, Guest, Party }
import ./plan { Plan, eats_at, is_possible, is_worked_out, plan_course }

// One dish that suits `needs`, is there by `deadline` and has a serving for each of `guests` would
// cover the course. `cook` is none if it's left to the host, since no guest comes in time.
pub data Gap {
  key course: Course,
  guests: List<Guest>,
  needs: Needs,
  deadline: Time,
  ideas: List<Idea>,
  cook: Guest?,
}

pub fn find_gaps(party: Party, plans: [Plan]) -> List<Gap> {
  claim every gap in result {
    any plan in plans { gap.is_left_by(party, plan) }
  }

  // No course goes short without a gap to show for it.
  claim every plan in plans {
    plan.places.all(place => place.dish is not none)
      or any gap in result { gap.course == plan.course }
  }

  var gaps = List<Gap>()
  for plan in plans {
    if gap_in(party, plan, gaps) is some(gap) { gaps.push(gap) }
  }

  gaps
}

fn gap_in(party: Party, plan: Plan, earlier: [Gap]) -> Gap? {
  claim match result {
    some(gap) => gap.is_left_by(party, plan)
    none => plan.places.all(place => place.dish is not none)
  }

  (course, guests) = (plan.course, plan.hungry())
  deadline = try guests.map(guest => eats_at(party, guest, course)).min()
  needs = combined_needs(guests)
  cook = volunteer(party, deadline, guests, earlier)

  // People would rather cook something that they can taste.
  ideas = ideas_for(party, course, needs)
    .sorted_by(idea => cook is some(it) and not suits(idea.recipe, it.needs))
  Gap { course, guests, needs, deadline, ideas, cook }
}

// The gap is for just those who go without, its ideas suit them all, and its cook comes in time.
spec fn Gap.is_left_by(self, party: Party, plan: Plan) -> Bool {
  @course == plan.course
    and 0 < @guests.size
    and @guests.size == plan.places.count(place => place.dish is none)
    and (every place in plan.places {
      if place.dish is none {
        @guests.has(place.guest)
          and includes(@needs, place.guest.needs)
          and @deadline <= max(party.served_at(@course), place.guest.arrives)
      }
    })
    and (every idea in @ideas { idea.course == @course and suits(idea.recipe, @needs) })
    and if @cook is some(cook) { party.guests.has(cook) and cook.arrives <= @deadline }
}

// A new dish that's all that the gap asks for, as any of its ideas is if its cook brings enough.
spec fn Gap.is_filled_by(self, party: Party, dish: Dish) -> Bool {
  dish.course == @course
    and dish.servings >= @guests.size
    and suits(dish.recipe, @needs)
    and (every cook in party.guests { dish.cook != cook.id or cook.arrives <= @deadline })
    and every other in party.dishes { other.id != dish.id }
}

pub proof fn the_named_dish_covers_the_course(party: Party, gap: Gap, dish: Dish, mended: Party) {
  require gap.is_left_by(party, plan_course(party, gap.course))
  require gap.is_filled_by(party, dish) and mended.is_with_dish(party, dish)
  claim plan_course(mended, gap.course).is_covered()

  (plan, after) = (plan_course(party, gap.course), plan_course(mended, gap.course))
  prove every picks: List<Size?> {
    if plan.follows(party, picks) { after.is_covered() }
  } by {
    feeds_everyone(party, plan, picks, gap, dish, mended)
  }
}

// Those who were fed keep their dishes, and the rest take the new one.
spec fn topped_up(picks: [Size?], dish: Size) -> [Size?] { picks.map(pick => some(pick else dish)) }

proof fn feeds_everyone(
  party: Party,
  plan: Plan,
  picks: List<Size?>,
  gap: Gap,
  dish: Dish,
  mended: Party,
) {
  require plan.follows(party, picks) and gap.is_left_by(party, plan)
  require gap.is_filled_by(party, dish) and mended.is_with_dish(party, dish)
  require is_worked_out(mended, gap.course)
  claim is_possible(mended, gap.course, topped_up(picks, party.dishes.size))
  claim fed(topped_up(picks, party.dishes.size)) == mended.guests.size

  prove every guest, pick in picks {
    if pick is none { suits(dish.recipe, party.guests[guest].needs) }
  } by {
    wider_needs_are_safer(dish.recipe, gap.needs, party.guests[guest].needs)
  }
}

pub fn combined_needs(guests: [Guest]) -> Needs {
  claim every guest in guests { includes(result, guest.needs) }

  var needs = Needs {}
  for guest in guests { needs = both(needs, guest.needs) }

  needs
}

fn both(take a: Needs, b: Needs) -> Needs {
  claim includes(result, a) and includes(result, b)

  Needs {
    diet: if Int(a.diet) > Int(b.diet) { a.diet } else { b.diet },
    foods: a.foods + b.foods.filter(food => not a.foods.has(food)),
    words: a.words + b.words.filter(word => not a.words.has(word)),
    kept: a.kept + b.kept.filter(word => not a.kept.has(word)),
  }
}

spec fn includes(wide: Needs, narrow: Needs) -> Bool {
  Int(wide.diet) >= Int(narrow.diet)
    and (every food in narrow.foods { wide.foods.has(food) })
    and (every word in narrow.words { wide.words.has(word) })
}

// So a dish that's cooked to the combined needs suits every one of the guests.
pub proof fn wider_needs_are_safer(recipe: Recipe, wide: Needs, narrow: Needs) {
  claim if includes(wide, narrow) and suits(recipe, wide) { suits(recipe, narrow) }
}

fn ideas_for(party: Party, course: Course, needs: Needs) -> List<Idea> {
  claim every idea in result { idea.course == course and suits(idea.recipe, needs) }

  on_menu = party.dishes.map(dish => plain(dish.name))
  cookbook.filter(
    idea => idea.course == course
      and suits(idea.recipe, needs)
      and not on_menu.has(plain(idea.name))
  )
}

// Picks whoever has least to cook, of those who come in time. Between equals, it spares the hungry
// from having to bring their own dinner.
fn volunteer(party: Party, deadline: Time, hungry: [Guest], asked: [Gap]) -> Guest? {
  claim match result {
    some(cook) => party.guests.has(cook) and cook.arrives <= deadline
    none => every guest in party.guests { guest.arrives > deadline }
  }

  in_time = party.guests.filter(guest => guest.arrives <= deadline)
  in_time.min_by(guest => {
    workload = party.dishes_by(guest.id).size + asked.count(gap => gap.cook?.id == guest.id)
    (workload, hungry.any(other => other.id == guest.id))
  })
}
