// Lemmas for the proofs in gaps.stet.
part of gaps

proof fn unfed_once(party: Party, plans: [Plan], course: Course, guest: Guest) {
  require plans.size == 4 and every i, plan in plans { plan.course == Course.all[i] }

  plan = plans[Int(course)]

  require plan.places.size == party.guests.size
  require every i, place in plan.places { place.guest == party.guests[i] }

  claim times_unfed(plans, course, guest) == Int(goes_without(plan, guest))
}

proof fn is_in_an_ask(asks: [Ask], course: Course, guest: Guest) {
  require times_listed(asks, course, guest) > 0
  claim any ask in asks { ask.course == course and ask.guests.has(guest) }
}

// Those who were fed keep their dishes, and the rest take the one that was asked for them.
spec fn topped_up(party: Party, picks: [Size?], asks: [Ask]) -> [Size?] {
  require picks.size == party.guests.size and party.dishes.size + asks.size <= Size.largest()

  range_list(0, picks.size)
    .map(i => some(picks[i] else dish_asked_for(party, asks, party.guests[i])))
}

spec fn dish_asked_for(party: Party, asks: [Ask], guest: Guest) -> Size {
  require party.dishes.size + asks.size <= Size.largest()

  party.dishes.size + (asks.find_where(ask => ask.guests.has(guest)) else 0)
}

spec fn is_topped_up(party: Party, picks: [Size?], asks: [Ask], way: [Size?]) -> Bool {
  first_new = party.dishes.size
  way.size == party.guests.size and picks.size == way.size and every i, pick in way {
    pick is some(dish)
      and if dish < first_new {
        picks[i] == dish
      } else {
        picks[i] is none
          and dish - first_new < asks.size
          and asks[dish - first_new].guests.has(party.guests[i])
      }
  }
}

proof fn feeds_everyone(
  party: Party,
  course: Course,
  picks: List<Size?>,
  asks: [Ask],
  brought: [Dish],
  mended: Party,
) {
  require is_possible(party, course, picks), is_brought(party, asks, brought, mended)
  require mended.served_at(course) == party.served_at(course), is_worked_out(mended, course)
  require every ask in asks {
    ask.course == course and ask.is_fair(party) and suits_its_guests(ask)
  }

  require every i, pick in picks {
    if pick is none {
      any ask in asks { ask.guests.has(party.guests[i]) }
    }
  }

  way = topped_up(party, picks, asks)
  claim is_possible(mended, course, way) and fed(way) == mended.guests.size

  prove is_topped_up(party, picks, asks, way)
  prove every i, pick in way {
    pick is some(dish)
      and dish < mended.dishes.size
      and can_serve(mended, course, mended.dishes[dish], mended.guests[i])
  } by {
    if way[i] is some(dish) and dish >= party.dishes.size {
      k = dish - party.dishes.size
      wider_needs_are_safer(brought[k].recipe, asks[k].needs, party.guests[i].needs)
    }
  }

  prove every position, dish in mended.dishes { taken(way, position) <= dish.servings } by {
    none_runs_out(party, picks, asks, way, position)
  }
}

proof fn none_runs_out(party: Party, picks: [Size?], asks: [Ask], way: [Size?], dish: Size) {
  require is_topped_up(party, picks, asks, way), dish < party.dishes.size + asks.size
  claim taken(way, dish)
    <= if dish < party.dishes.size {
      taken(picks, dish)
    } else {
      asks[dish - party.dishes.size].guests.size
    }

  if dish >= party.dishes.size {
    no_more_than_listed(party, asks[dish - party.dishes.size].guests)
  }
}

proof fn no_more_than_listed(party: Party, listed: [Guest]) {
  claim party.guests.count(guest => listed.has(guest)) <= listed.size

  last = listed.last() else return
  rest = listed[..listed.size - 1]
  no_more_than_listed(party, rest)
  prove every end in 0..=party.guests.size {
    party.guests[..end].count(guest => listed.has(guest))
      <= party.guests[..end].count(guest => rest.has(guest)) + Int(party.guests[..end].has(last))
  }
}
