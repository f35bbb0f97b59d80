// Who gets which dish in a course, and whether that covers it.
import ./buffet { Best, Buffet, fed, is_best, is_sharing, taken }
import ./clock_time { Time }
import ./diet { suits }
import ./party { Course, Dish, Guest, Party }
import ./sharing { share }

// One guest's part in a course.
pub data Place { guest: Guest, dish: Dish? }

// `places` is in the order of the party's guests.
pub type Plan { pub readonly course: Course, pub readonly places: List<Place> }

pub fn Plan.hungry(self) -> List<Guest> {
  @places.filter(place => place.dish is none).map(place => place.guest)
}

pub fn Plan.served(self) -> Size { @places.count(place => place.dish is not none) }

pub fn Plan.eaters_of(self, dish: Dish) -> List<Guest> {
  @places.filter(place => place.dish?.id == dish.id).map(place => place.guest)
}

// A party with no guests yet hasn't earned the word.
pub fn Plan.is_covered(self) -> Bool {
  not @places.is_empty() and @places.all(place => place.dish is not none)
}

// A guest eats a course when it's served, or on arriving if that's later.
pub fn eats_at(party: Party, guest: Guest, course: Course) -> Time {
  max(party.served_at(course), guest.arrives)
}

// A dish arrives with its cook.
pub fn is_in_time(party: Party, dish: Dish, guest: Guest) -> Bool {
  claim result == every cook in party.guests {
    dish.cook != cook.id
      or cook.arrives <= guest.arrives
      or cook.arrives <= party.served_at(dish.course)
  }

  deadline = eats_at(party, guest, dish.course)
  not party.guests.any(cook => cook.arrives > deadline and dish.cook == cook.id)
}

pub fn can_serve(party: Party, course: Course, dish: Dish, guest: Guest) -> Bool {
  dish.course == course and suits(dish.recipe, guest.needs) and is_in_time(party, dish, guest)
}

// Whether these servings could all be handed out at once. `picks` has, for each guest, a position
// in the party's dishes.
pub spec fn is_possible(party: Party, course: Course, picks: [Size?]) -> Bool {
  picks.size == party.guests.size
    and (every guest, pick in picks {
      if pick is some(dish) {
        dish < party.dishes.size
          and can_serve(party, course, party.dishes[dish], party.guests[guest])
      }
    })
    and (every position, dish in party.dishes { taken(picks, position) <= dish.servings })
}

// A proof knows nothing of a call that may not return, so this passes on that these ones did.
pub spec fn is_worked_out(party: Party, course: Course) -> Bool {
  every guest in party.guests {
    every dish in party.dishes { can_serve(party, course, dish, guest) returns _ }
  }
}

spec fn is_buffet_for(party: Party, course: Course, buffet: Buffet) -> Bool {
  is_worked_out(party, course)
    and buffet.servings.size == party.dishes.size
    and buffet.fits.size == party.guests.size
    and (every j, dish in party.dishes { buffet.servings[j] == dish.servings })
    and every i, guest in party.guests {
      every j, dish in party.dishes { buffet.fits[i][j] == can_serve(party, course, dish, guest) }
    }
}

// `best` shows that this many can be fed, and no more.
pub spec fn shows_most(best: Best, party: Party, course: Course, count: Int) -> Bool {
  is_buffet_for(party, course, best.buffet)
    and is_best(best.buffet, best.picks, best.marked)
    and fed(best.picks) == count
}

// Shared out as well as it can be, the course feeds just this many.
pub spec fn feeds(party: Party, course: Course, count: Int) -> Bool {
  any best: Best { shows_most(best, party, course, count) }
}

// The plan hands out just these servings.
pub spec fn Plan.follows(self, party: Party, picks: [Size?]) -> Bool {
  is_possible(party, @course, picks) and @places.size == picks.size and every i, place in @places {
    place.guest == party.guests[i] and place.dish == picks[i].map(dish => party.dishes[dish])
  }
}

pub fn plan_course(party: Party, course: Course) -> Plan {
  // Every guest has a place, and what's served there is of this course, suitable and in time.
  claim result.course == course and result.places.size == party.guests.size
  claim every i, place in result.places { place.guest == party.guests[i] }
  claim every place in result.places {
    if place.dish is some(dish) {
      party.dishes.has(dish)
        and dish.course == course
        and suits(dish.recipe, place.guest.needs)
        and is_in_time(party, dish, place.guest)
    }
  }

  // No serving is counted for two guests.
  claim every dish in party.dishes {
    result.places.count(place => place.dish?.id == dish.id) <= dish.servings
  }

  // No other way of sharing feeds more guests.
  claim every other: List<Size?> {
    if is_possible(party, course, other) { fed(other) <= result.served() }
  }

  // The course is covered exactly when all the guests can be given a serving at once.
  claim result.is_covered()
    == (party.guests.size > 0 and any way: List<Size?> {
      is_possible(party, course, way) and fed(way) == party.guests.size
    })

  // The proofs about gaps, remedies and what to put aside start from these.
  claim feeds(party, course, result.served())
  claim is_worked_out(party, course) and any way: List<Size?> { result.follows(party, way) }

  picks = pick_dishes(party, course)
  places = List.filled_by(party.guests.size, i => Place {
    guest: party.guests[i],
    dish: picks[i].map(dish => party.dishes[dish]),
  })

  Plan { course, places }
}

fn pick_dishes(party: Party, course: Course) -> List<Size?> {
  claim is_worked_out(party, course) and is_possible(party, course, result)
  claim feeds(party, course, fed(result))
  claim every other: List<Size?> {
    if is_possible(party, course, other) { fed(other) <= fed(result) }
  }

  buffet = Buffet {
    servings: party.dishes.map(dish => Size(dish.servings)),
    fits: party.guests.map(
      guest => party.dishes.map(dish => can_serve(party, course, dish, guest))
    ),
  }

  share(buffet, queue(party.guests))
}

// Those with a restriction go first, and otherwise it's first come, first served. How strict a
// restriction is doesn't count, so a vegan may go without while someone who only avoids peanuts is
// served.
fn queue(guests: [Guest]) -> List<Size> {
  claim every position in result { position < guests.size }
  claim every position, _ in guests { result.has(position) }

  List
    .filled_by(guests.size, i => Size(i))
    .sorted_by(i => (not guests[i].needs.is_restricted(), guests[i].arrives))
}
