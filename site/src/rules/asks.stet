// Shares out the missing servings among those who could cook them.
import ./clock_time { Time }
import ./cookbook { Idea }
import ./diet { Needs }
import ./party { Course, Guest, Party, Servings }
import ./plan { Plan, eats_at }

pub type Cook = guest(Guest) | host | nobody

// One dish from one cook, with a serving for each of `guests`, and `spare` more if it's been
// rounded up. gaps.stet fills in their needs, and the ideas.
pub data Ask {
  course: Course,
  cook: Cook,
  guests: List<Guest>,
  deadline: Time,
  spare: Size = 0,
  needs: Needs = Needs {},
  ideas: List<Idea> = [],
}

pub fn Ask.servings(self) -> Int {
  claim result == @guests.size + @spare and result >= @guests.size

  Int(@guests.size) + @spare
}

// A serving that a guest would go without, and when they'd eat it.
pub data Missing { course: Course, guest: Guest, time: Time }

// The cook as a dish records it. What nobody is free to bring falls to the host.
pub fn Cook.id(self) -> Text? {
  if self is :guest(guest) { guest.id } else { none }
}

// The ask is due when the first of its guests eats, its cook is there by then, and it isn't too
// large.
pub spec fn Ask.is_fair(self, party: Party) -> Bool {
  0 < @guests.size
    and @deadline == max(party.served_at(@course), @guests[0].arrives)
    and (every guest in @guests { @deadline <= max(party.served_at(@course), guest.arrives) })
    and is_there_by(party, @cook, @deadline)
    and (@cook is :nobody or @guests.size + @spare <= party.largest_dish)
}

// Only an ask that has a cook is rounded up, and no further than the smallest dish. It stops short
// of that only at the largest dish, or if its cook, who's `asked` for so many in all, can do no
// more.
pub spec fn Ask.is_rounded(self, party: Party, asked: Int) -> Bool {
  size = @guests.size + @spare
  if @cook is :nobody { return @spare == 0 }
  (@spare == 0 or size <= party.smallest_dish)
    and (size >= party.smallest_dish
      or size == party.largest_dish
      or not is_within_limit(party, @cook, asked + 1))
}

spec fn is_there_by(party: Party, cook: Cook, time: Time) -> Bool {
  if cook is :guest(guest) { party.guests.has(guest) and guest.arrives <= time }
}

pub spec fn asked_of(asks: [Ask], cook: Cook) -> Int {
  asks.sum(ask => if ask.cook == cook { ask.guests.size + ask.spare } else { 0 })
}

pub spec fn times_listed(asks: [Ask], course: Course, guest: Guest) -> Int {
  asks.sum(ask => if ask.course == course { ask.guests.count(it => it == guest) } else { 0 })
}

// Someone who's past their limit already may be asked for nothing.
pub spec fn is_within_limit(party: Party, cook: Cook, asked: Int) -> Bool {
  asked == 0 or match cook {
    :guest(guest) => if guest.limit is some(limit) { party.servings_by(guest.id) + asked <= limit }
    :host => if party.host_limit is some(limit) { party.servings_by(none) + asked <= limit }
    :nobody => true
  }
}

// `way` has a cook for each missing serving, who's there in time and stays within their limit. It
// needn't heed the largest dish, since a cook can be asked for several.
pub spec fn is_way_to_ask(party: Party, missing: [Missing], way: [Cook]) -> Bool {
  way.size == missing.size
    and (every i, cook in way { is_there_by(party, cook, missing[i].time) })
    and every cook: Cook { is_within_limit(party, cook, way.count(it => it == cook)) }
}

spec fn is_in_order(party: Party, missing: [Missing]) -> Bool {
  every i, serving in missing {
    serving.time == max(party.served_at(serving.course), serving.guest.arrives)
      and every earlier in 0..i { missing[earlier].time <= serving.time }
  }
}

spec fn times_missing(missing: [Missing], course: Course, guest: Guest) -> Int {
  missing.count(it => it.course == course and it.guest == guest)
}

pub spec fn times_unfed(plans: [Plan], course: Course, guest: Guest) -> Int {
  plans.sum(plan => if plan.course == course {
    plan.places.count(place => place.dish is none and place.guest == guest)
  } else {
    0
  })
}

// These are in the order in which they're asked for. The sort leaves ties in the guest list's
// order.
pub fn missing_servings(party: Party, plans: [Plan]) -> List<Missing> {
  claim is_in_order(party, result)
  claim every course: Course {
    every guest: Guest {
      times_missing(result, course, guest) == times_unfed(plans, course, guest)
    }
  }

  var missing = List<Missing>()
  for plan in plans {
    missing.append(plan.hungry().map(guest => Missing {
      course: plan.course,
      guest,
      time: eats_at(party, guest, plan.course),
    }))
  }

  missing.sorted_by(it => (it.time, Int(it.course), not it.guest.needs.is_restricted()))
}

// Whoever is there for one serving is there for all the later ones, so taking them in order of time
// leaves the fewest without a cook.
pub fn divide(party: Party, missing: [Missing]) -> List<Ask> {
  proved require is_in_order(party, missing)
  claim every ask in result { ask.is_fair(party) and ask.spare == 0 }
  claim every cook: Cook { is_within_limit(party, cook, asked_of(result, cook)) }
  claim every course: Course {
    every guest: Guest {
      times_listed(result, course, guest) == times_missing(missing, course, guest)
    }
  }

  claim every way: List<Cook> {
    if is_way_to_ask(party, missing, way) {
      asked_of(result, :nobody) <= way.count(it => it == :nobody)
    }
  }

  var asks = List<Ask>()
  spec var cooks = List<Cook>()
  for i, serving in missing {
    // The servings come in order of time, so an earlier ask is in time for any that joins it.
    invariant every ask in asks {
      ask.is_fair(party)
        and ask.spare == 0
        and (i == missing.size or ask.deadline <= missing[i].time)
    }

    invariant every course: Course {
      every guest: Guest {
        times_listed(asks, course, guest) == times_missing(missing[..i], course, guest)
      }
    }

    invariant cooks.size == i
      and every cook: Cook { cooks.count(it => it == cook) == asked_of(asks, cook) }

    // No other way has done better with the servings so far.
    invariant every way: List<Cook> {
      if is_way_to_ask(party, missing, way) {
        asked_of(asks, :nobody) <= way[..i].count(it => it == :nobody)
      }
    }

    cook = ask_for(party, missing, serving, edit asks)
    prove every way: List<Cook> {
      if cook is :nobody and is_way_to_ask(party, missing, way) {
        cooks.count(it => it == :nobody) < way[..i + 1].count(it => it == :nobody)
      }
    } by {
      no_way_does_better(party, missing, way, cooks)
    }

    spec cooks.push(cook)
  }

  asks
}

// Adds the serving to an ask, and returns that ask's cook.
fn ask_for(party: Party, missing: [Missing], serving: Missing, edit asks: List<Ask>) -> Cook {
  proved require serving.time == max(party.served_at(serving.course), serving.guest.arrives)
  proved require every ask in asks {
    ask.is_fair(party) and ask.spare == 0 and ask.deadline <= serving.time
  }

  claim every ask in asks {
    ask.is_fair(party) and ask.spare == 0 and ask.deadline <= serving.time
  }

  claim is_within_limit(party, result, asked_of(asks, result))
  claim if result is :nobody { is_nobody_free(party, old asks, serving.time) }
  claim every cook: Cook {
    asked_of(asks, cook) == asked_of(old asks, cook) + Int(cook == result)
  }

  claim every course: Course {
    every guest: Guest {
      times_listed(asks, course, guest)
        == times_listed(old asks, course, guest)
          + Int(course == serving.course and guest == serving.guest)
    }
  }

  Missing { course, guest, time } = serving
  joinable = asks.find_where(
    ask => ask.course == course
      and ask.guests.size < party.largest_dish
      and has_room(party, asks, ask.cook)
  )

  if joinable is some(position) {
    asks[position].guests.push(guest)
    return asks[position].cook
  }

  cook = volunteer(party, missing, serving, asks)
  if cook is :nobody
      and asks.find_where(ask => ask.course == course and ask.cook is :nobody) is some(position) {
    asks[position].guests.push(guest)
  } else {
    asks.push(Ask { course, cook, guests: [guest], deadline: time })
  }

  cook
}

spec fn is_nobody_free(party: Party, asks: [Ask], time: Time) -> Bool {
  every cook: Cook {
    cook is :nobody
      or not is_there_by(party, cook, time)
      or not is_within_limit(party, cook, asked_of(asks, cook) + 1)
  }
}

// Picks whoever has least to cook, of those who are free. Between equals, it would rather not ask
// the hungry to bring their own dinner.
fn volunteer(party: Party, missing: [Missing], serving: Missing, asks: [Ask]) -> Cook {
  claim is_there_by(party, result, serving.time)
    and is_within_limit(party, result, asked_of(asks, result) + 1)
  claim if result is :nobody { is_nobody_free(party, asks, serving.time) }

  free = party.guests.filter(
    guest => guest.arrives <= serving.time and has_room(party, asks, :guest(guest))
  )
  if free.is_empty() {
    return if has_room(party, asks, :host) { :host } else { :nobody }
  }

  chosen = free.min_by(guest => {
    workload = party.dishes.count(dish => dish.cook == guest.id)
      + asks.count(ask => ask.cook.id() == guest.id)
    (workload, missing.any(it => it.course == serving.course and it.guest.id == guest.id))
  }) else panic("someone is free")

  :guest(chosen)
}

// The cook can be asked for one more serving, within their limit.
fn has_room(party: Party, asks: [Ask], cook: Cook) -> Bool {
  claim result == (cook is not :nobody and is_within_limit(party, cook, asked_of(asks, cook) + 1))

  room_for(party, asks, cook, 1) == 1
}

// How many of `wanted` more servings the cook can be asked for, within their limit.
fn room_for(party: Party, asks: [Ask], cook: Cook, wanted: Servings) -> Int {
  spec asked = asked_of(asks, cook)
  claim 0 <= result <= wanted and if cook is :nobody { result == 0 }
  claim result == 0 or is_within_limit(party, cook, asked + result)
  claim cook is :nobody or result == wanted or not is_within_limit(party, cook, asked + result + 1)

  limit = match cook {
    :guest(guest) => guest.limit
    :host => party.host_limit
    :nobody => return 0
  }

  most = limit else return wanted
  promised = party.servings_by(cook.id())
    + asks.sum(ask => if ask.cook == cook { ask.servings() } else { 0 })
  (most - promised).clamp(0, wanted)
}

// This comes after all the missing servings have been divided, so that a spare serving never uses
// up a cook who's needed for someone's dinner.
pub fn round_up(party: Party, edit asks: List<Ask>) {
  proved require every ask in asks { ask.is_fair(party) and ask.spare == 0 }
  proved require every cook: Cook { is_within_limit(party, cook, asked_of(asks, cook)) }
  claim asks.size == (old asks).size
    and every i, ask in asks { ask == Ask { ..(old asks)[i], spare: ask.spare } }
  claim every ask in asks {
    ask.is_fair(party) and ask.is_rounded(party, asked_of(asks, ask.cook))
  }

  claim every cook: Cook { is_within_limit(party, cook, asked_of(asks, cook)) }
  claim asked_of(asks, :nobody) == asked_of(old asks, :nobody)
  claim every course: Course {
    every guest: Guest {
      times_listed(asks, course, guest) == times_listed(old asks, course, guest)
    }
  }

  least = min(party.smallest_dish, party.largest_dish)
  for i in 0..asks.size {
    wanted = Servings.of(least - asks[i].servings()) else continue
    asks[i].spare += room_for(party, asks, asks[i].cook, wanted)
  }
}

// `cooks` has those of the servings so far, and nobody is free for the next. Another way has only
// the same cooks for all of these, and can't ask any of them for more.
proof fn no_way_does_better(party: Party, missing: [Missing], way: [Cook], cooks: [Cook]) {
  require is_in_order(party, missing), is_way_to_ask(party, missing, way), cooks.size < way.size
  require every cook: Cook {
    cook is :nobody
      or not is_there_by(party, cook, missing[cooks.size].time)
      or not is_within_limit(party, cook, cooks.count(it => it == cook) + 1)
  }

  claim cooks.count(it => it == :nobody) < way[..cooks.size + 1].count(it => it == :nobody)

  fewer_of_each(way[..cooks.size + 1], cooks)
}

proof fn fewer_of_each(few: [Cook], many: [Cook]) {
  require every cook: Cook {
    cook is :nobody or few.count(it => it == cook) <= many.count(it => it == cook)
  }

  claim few.size - few.count(it => it == :nobody) <= many.size - many.count(it => it == :nobody)

  last = few.last() else return
  rest = few[..few.size - 1]
  if last is not :nobody and many.find(last) is some(position) {
    fewer_of_each(rest, many.without(position))
  } else {
    fewer_of_each(rest, many)
  }
}
