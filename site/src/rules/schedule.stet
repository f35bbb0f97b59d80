// The party in order of time. A plan only works if the right people get the right servings, so this
// also says which to put aside before the rest help themselves.
import ./buffet { add_one_dish, fed_inside, is_among, taken }
import ./clock_time { Time }
import ./diet { suits }
import ./party { Course, Dish, Guest, Party }
import ./plan { Place, Plan, can_serve, is_worked_out, plan_course }

pub data Reservation { dish: Dish, guests: List<Guest> }

pub data Stop {
  key time: Time,
  arrivals: List<Guest>,
  courses: List<Course>,
  held: List<Reservation>,
}

pub fn timeline(party: Party, plans: [Plan]) -> List<Stop> {
  // A serving is put aside just as its dish goes out: not before it has come, and not afterward.
  claim every stop in result {
    every held in stop.held { party.on_table_at(held.dish) == stop.time }
  }

  all_held = plans.flat_map(plan => reservations(party, plan))
  var times =
    party.guests.map(guest => guest.arrives) + plans.map(plan => party.served_at(plan.course))
  times.sort()
  times.dedup()
  times.map(time => Stop {
    time,
    arrivals: party.guests.filter(guest => guest.arrives == time),
    courses: plans.map(plan => plan.course).filter(course => party.served_at(course) == time),
    held: all_held.filter(held => party.on_table_at(held.dish) == time),
  })
}

fn reservations(party: Party, plan: Plan) -> List<Reservation> {
  // Only what the plan gave a guest is put aside for them.
  claim every held in result { held.is_given_by(plan) }

  // It's left on the table only where that's safe.
  claim every place in plan.places {
    if place.dish is some(dish) and is_an_option(party, dish, place.guest) {
      is_safe_on_the_table(party, dish, place.guest)
        or any held in result { held.dish == dish and held.guests.has(place.guest) }
    }
  }

  party.dishes
    .map(dish => reservation_of(party, plan, dish))
    .filter(held => not held.guests.is_empty())
}

spec fn Reservation.is_given_by(self, plan: Plan) -> Bool {
  every guest in @guests {
    any place in plan.places { place.guest == guest and place.dish?.id == @dish.id }
  }
}

// The guest is there when the dish goes out, and if they have a restriction, can't be left without.
spec fn is_safe_on_the_table(party: Party, dish: Dish, guest: Guest) -> Bool {
  is_there = guest.arrives <= party.served_at(dish.course)
    or any cook in party.guests { dish.cook == cook.id and guest.arrives <= cook.arrives }
  is_there
    and (not guest.needs.is_restricted() or always_finds_something(party, dish.course, guest))
}

// However the others help themselves, at a serving each, something that this guest can have is
// left.
spec fn always_finds_something(party: Party, course: Course, guest: Guest) -> Bool {
  every picks: List<Size?> {
    every seat, other in party.guests {
      if other == guest and might_be_taken(party, course, picks) and picks[seat] is none {
        has_something_left(party, course, picks, guest)
      }
    }
  }
}

// Each guest takes at most one suitable serving. They may wait for a dish that comes late.
spec fn might_be_taken(party: Party, course: Course, picks: [Size?]) -> Bool {
  picks.size == party.guests.size and every seat, pick in picks {
    if pick is some(dish) {
      dish < party.dishes.size
        and party.dishes[dish].course == course
        and suits(party.dishes[dish].recipe, party.guests[seat].needs)
    }
  }
}

spec fn has_something_left(party: Party, course: Course, picks: [Size?], guest: Guest) -> Bool {
  any position, dish in party.dishes {
    can_serve(party, course, dish, guest) and taken(picks, position) < dish.servings
  }
}

fn reservation_of(party: Party, plan: Plan, dish: Dish) -> Reservation {
  claim result.dish == dish and result.is_given_by(plan)
  claim every place in plan.places {
    if place.dish == dish and is_an_option(party, dish, place.guest) {
      result.guests.has(place.guest) or is_safe_on_the_table(party, dish, place.guest)
    }
  }

  guests = plan.eaters_of(dish).filter(guest => needs_reservation(party, dish, guest))
  Reservation { dish, guests }
}

spec fn is_an_option(party: Party, dish: Dish, guest: Guest) -> Bool {
  is_worked_out(party, dish.course)
    and party.dishes.has(dish)
    and can_serve(party, dish.course, dish, guest)
}

pub proof fn what_is_at_risk_is_put_aside(party: Party, course: Course, place: Place, dish: Dish) {
  require plan_course(party, course).places.has(place) and place.dish == dish
  claim is_safe_on_the_table(party, dish, place.guest)
    or any held in reservations(party, plan_course(party, course)) {
      held.dish == dish and held.guests.has(place.guest)
    }
}

// A latecomer needs one, unless the dish comes with them.
fn needs_reservation(party: Party, dish: Dish, guest: Guest) -> Bool {
  claim if not result and is_an_option(party, dish, guest) {
    is_safe_on_the_table(party, dish, guest)
  }

  guest.arrives > party.on_table_at(dish)
    or (guest.needs.is_restricted() and could_be_crowded_out(party, dish.course, guest))
}

// Whether the others, at a serving each, might finish all that this guest can have.
fn could_be_crowded_out(party: Party, course: Course, guest: Guest) -> Bool {
  claim if not result
      and is_worked_out(party, course)
      and (any dish in party.dishes { can_serve(party, course, dish, guest) }) {
    always_finds_something(party, course, guest)
  }

  choices = party.dishes.filter(dish => can_serve(party, course, dish, guest))
  takers = party.guests.count(other => choices.any(dish => suits(dish.recipe, other.needs)))
  servings = choices.sum(dish => Int(dish.servings))
  prove every picks: List<Size?> {
    every seat, other in party.guests {
      if is_worked_out(party, course)
          and choices.size > 0
          and other == guest
          and might_be_taken(party, course, picks)
          and picks[seat] is none
          and not has_something_left(party, course, picks, guest) {
        takers > servings
      }
    }
  } by {
    it_takes_a_crowd(party, course, picks, seat, choices)
  }

  takers > servings
}

// If all of a guest's choices have gone, each serving had a taker, and the guest makes one more.
proof fn it_takes_a_crowd(
  party: Party,
  course: Course,
  picks: [Size?],
  seat: Size,
  choices: [Dish],
) {
  require is_worked_out(party, course), might_be_taken(party, course, picks)
  require seat < picks.size
    and picks[seat] is none
    and not has_something_left(party, course, picks, party.guests[seat])
  require choices.size > 0
    and choices == party.dishes.filter(dish => can_serve(party, course, dish, party.guests[seat]))
  claim party.guests.count(other => choices.any(dish => suits(dish.recipe, other.needs)))
    > choices.sum(dish => Int(dish.servings))

  guest = party.guests[seat]
  marked = party.dishes.map(dish => can_serve(party, course, dish, guest))

  // Those servings are counted first a dish at a time, and then a guest at a time.
  prove every end in 0..=marked.size {
    fed_inside(picks, marked, end)
      >= party.dishes[..end]
        .filter(dish => can_serve(party, course, dish, guest))
        .sum(dish => Int(dish.servings))
  } by {
    if end > 0 { add_one_dish(picks, marked, Size(end - 1)) }
  }

  prove choices.any(dish => can_serve(party, course, dish, guest))
  prove every i, pick in picks {
    if is_among(pick, marked) {
      choices.any(dish => suits(dish.recipe, party.guests[i].needs))
    }
  }

  prove every end in 0..=picks.size {
    party.guests[..end].count(other => choices.any(dish => suits(dish.recipe, other.needs)))
      >= fed_inside(picks[..end], marked, marked.size) + Int(seat < end)
  }
}
