// Shares out the missing servings among those who could cook them.
import ./clock_time { Time }
import ./cookbook { Idea }
import ./party { Course, Guest, Party }
import ./plan { Plan, eats_at }

pub type Cook = guest(Guest) | host | nobody

// One dish from one cook, with a serving for each of `guests`. gaps.stet fills in the ideas.
pub data Ask {
  course: Course,
  cook: Cook,
  guests: List<Guest>,
  deadline: Time,
  ideas: List<Idea> = [],
}

// A serving that a guest would go without, and when they'd eat it.
pub data Missing { course: Course, guest: Guest, time: Time }

// The cook as a dish records it. What nobody is free to bring falls to the host.
pub fn Cook.id(self) -> Text? {
  if self is :guest(guest) { guest.id } else { none }
}

// The ask is due when the first of its guests eats, its cook is there by then, and it isn't too
// large.
pub spec fn Ask.is_fair(self, party: Party) -> Bool {
  0 < @guests.size
    and @deadline == max(party.served_at(@course), @guests[0].arrives)
    and (every guest in @guests { @deadline <= max(party.served_at(@course), guest.arrives) })
    and is_in_time(party, @cook, @deadline)
    and (@cook is :nobody or @guests.size <= party.largest_dish)
}

pub spec fn is_in_time(party: Party, cook: Cook, time: Time) -> Bool {
  if cook is :guest(guest) { party.guests.has(guest) and guest.arrives <= time }
}

pub spec fn times_listed(asks: [Ask], course: Course, guest: Guest) -> Int {
  asks.sum(ask => if ask.course == course { ask.guests.count(it => it == guest) } else { 0 })
}

// The sort keeps ties in the order of the guest list.
pub fn missing_servings(party: Party, plans: [Plan]) -> List<Missing> {
  plans
    .flat_map(plan => plan.hungry().map(guest => Missing {
      course: plan.course,
      guest,
      time: eats_at(party, guest, plan.course),
    }))
    .sorted_by(it => (it.time, Int(it.course), not it.guest.needs.is_restricted()))
}

pub fn divide(party: Party, missing: [Missing]) -> List<Ask> {
  var asks = List<Ask>()
  for serving in missing { ask_for(party, missing, serving, edit asks) }

  asks
}

fn ask_for(party: Party, missing: [Missing], serving: Missing, edit asks: List<Ask>) {
  Missing { course, guest, time } = serving
  with_room = asks.find_where(
    ask => ask.course == course
      and ask.guests.size < party.largest_dish
      and has_spare(party, asks, ask.cook)
  )

  if with_room is some(position) { return asks[position].guests.push(guest) }
  cook = volunteer(party, missing, serving, asks)
  if cook is :nobody
      and asks.find_where(ask => ask.course == course and ask.cook is :nobody) is some(position) {
    return asks[position].guests.push(guest)
  }

  asks.push(Ask { course, cook, guests: [guest], deadline: time })
}

// Picks whoever has least to cook, of those who are free. Between equals, it spares the hungry from
// having to bring their own dinner.
fn volunteer(party: Party, missing: [Missing], serving: Missing, asks: [Ask]) -> Cook {
  free = party.guests.filter(
    guest => guest.arrives <= serving.time and has_spare(party, asks, :guest(guest))
  )
  if free.is_empty() {
    return if has_spare(party, asks, :host) { :host } else { :nobody }
  }

  chosen = free.min_by(guest => {
    workload = party.dishes.count(dish => dish.cook == guest.id)
      + asks.count(ask => ask.cook.id() == guest.id)
    (workload, missing.any(it => it.course == serving.course and it.guest.id == guest.id))
  }) else panic("someone is free")

  :guest(chosen)
}

fn has_spare(party: Party, asks: [Ask], cook: Cook) -> Bool {
  limit = match cook {
    :guest(guest) => guest.limit
    :host => party.host_limit
    :nobody => return false
  }

  most = limit else return true
  party.servings_by(cook.id()) + asked_of(asks, cook) < most
}

fn asked_of(asks: [Ask], cook: Cook) -> Int {
  asks.sum(ask => if ask.cook == cook { Int(ask.guests.size) } else { 0 })
}
