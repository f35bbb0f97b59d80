// The party in order of time. A plan only works if the right people get the right servings, so this
// also says which to put aside before the rest help themselves.
import ./clock_time { Time }
import ./party { Course, Dish, Guest, Party }
import ./plan { Plan, can_serve }

pub data Reservation { dish: Dish, guests: List<Guest> }
pub data Stop { key time: Time, arrivals: List<Guest>, plans: List<Plan> }

pub fn timeline(party: Party, plans: [Plan]) -> List<Stop> {
  var times =
    party.guests.map(guest => guest.arrives) + plans.map(plan => party.served_at(plan.course))
  times.sort()
  times.dedup()
  times.map(time => Stop {
    time,
    arrivals: party.guests.filter(guest => guest.arrives == time),
    plans: plans.filter(plan => party.served_at(plan.course) == time),
  })
}

pub fn reservations(party: Party, plan: Plan) -> List<Reservation> {
  party.dishes.filter_map(dish => {
    guests = plan.eaters_of(dish).filter(guest => needs_reservation(party, dish, guest))
    if guests.is_empty() { none } else { some(Reservation { dish, guests }) }
  })
}

// A latecomer needs one, unless the dish comes with them.
fn needs_reservation(party: Party, dish: Dish, guest: Guest) -> Bool {
  guest.arrives > party.on_table_at(dish)
    or (guest.needs.is_restricted() and could_be_crowded_out(party, dish.course, guest))
}

// Whether the others, at a serving each, might finish all that this guest can have.
fn could_be_crowded_out(party: Party, course: Course, guest: Guest) -> Bool {
  choices = party.dishes.filter(dish => can_serve(party, course, dish, guest))
  takers = party.guests.count(other => choices.any(dish => can_serve(party, course, dish, other)))
  takers > choices.sum(dish => Int(dish.servings))
}
