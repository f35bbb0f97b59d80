// The dish that each course still needs, and who might bring it.
import ./clock_time { Time }
import ./cookbook { Idea, cookbook }
import ./diet { Needs, Recipe, plain, suits }
import ./party { Course, Guest, Party }
import ./plan { Plan, eats_at }

// One dish that suits `needs`, is there by `deadline` and has a serving for each of `guests` would
// cover the course. `cook` is none if it's left to the host, since no guest comes in time.
pub data Gap {
  key course: Course,
  guests: List<Guest>,
  needs: Needs,
  deadline: Time,
  ideas: List<Idea>,
  cook: Guest?,
}

pub fn find_gaps(party: Party, plans: [Plan]) -> List<Gap> {
  var gaps = List<Gap>()
  for plan in plans {
    (course, guests) = (plan.course, plan.hungry())
    deadline = guests.map(guest => eats_at(party, guest, course)).min() else continue
    needs = combined_needs(guests)
    cook = volunteer(party, deadline, guests, gaps)

    // People would rather cook something that they can taste.
    ideas = ideas_for(party, course, needs)
      .sorted_by(idea => cook is some(it) and not suits(idea.recipe, it.needs))
    gaps.push(Gap { course, guests, needs, deadline, ideas, cook })
  }

  gaps
}

pub fn combined_needs(guests: [Guest]) -> Needs {
  claim every guest in guests { includes(result, guest.needs) }

  var needs = Needs {}
  for guest in guests { needs = both(needs, guest.needs) }

  needs
}

fn both(take a: Needs, b: Needs) -> Needs {
  claim includes(result, a) and includes(result, b)

  Needs {
    diet: if Int(a.diet) > Int(b.diet) { a.diet } else { b.diet },
    foods: a.foods + b.foods.filter(food => not a.foods.has(food)),
    words: a.words + b.words.filter(word => not a.words.has(word)),
    kept: a.kept + b.kept.filter(word => not a.kept.has(word)),
  }
}

spec fn includes(wide: Needs, narrow: Needs) -> Bool {
  Int(wide.diet) >= Int(narrow.diet)
    and (every food in narrow.foods { wide.foods.has(food) })
    and (every word in narrow.words { wide.words.has(word) })
}

// So a dish that's cooked to the combined needs suits every one of the guests.
pub proof fn wider_needs_are_safer(recipe: Recipe, wide: Needs, narrow: Needs) {
  claim if includes(wide, narrow) and suits(recipe, wide) { suits(recipe, narrow) }
}

fn ideas_for(party: Party, course: Course, needs: Needs) -> List<Idea> {
  on_menu = party.dishes.map(dish => plain(dish.name))
  cookbook.filter(
    idea => idea.course == course
      and suits(idea.recipe, needs)
      and not on_menu.has(plain(idea.name))
  )
}

// Picks whoever has least to cook, of those who come in time. Between equals, it spares the hungry
// from having to bring their own dinner.
fn volunteer(party: Party, deadline: Time, hungry: [Guest], asked: [Gap]) -> Guest? {
  in_time = party.guests.filter(guest => guest.arrives <= deadline)
  in_time.min_by(guest => {
    workload = party.dishes_by(guest.id).size + asked.count(gap => gap.cook?.id == guest.id)
    (workload, hungry.any(other => other.id == guest.id))
  })
}
