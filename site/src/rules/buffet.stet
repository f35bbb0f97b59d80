// What it means to share out a course, and why a sharing can't be bettered. Guests and dishes are
// only positions here, and `picks` always has each guest's dish, if they have one.

// `fits[guest][dish]` says whether that guest can be given that dish.
pub data Buffet { servings: List<Size>, fits: List<List<Bool>> }
  where fits.all(row => row.size == servings.size)

pub fn taken(picks: [Size?], dish: Size) -> Size { picks.count(pick => pick == dish) }

pub fn fed(picks: [Size?]) -> Size { picks.count(pick => pick is not none) }

// Each guest has at most one serving, it's one that fits, and no dish gives more than it has.
pub spec fn is_sharing(buffet: Buffet, picks: [Size?]) -> Bool {
  picks.size == buffet.fits.size
    and (every guest, pick in picks {
      if pick is some(dish) { dish < buffet.servings.size and buffet.fits[guest][dish] }
    })
    and (every dish, servings in buffet.servings { taken(picks, dish) <= servings })
}

// From here on, `marked` is a set of dishes, with a Bool for each dish.
pub spec fn is_among(pick: Size?, marked: [Bool]) -> Bool {
  pick is some(dish) and dish < marked.size and marked[dish]
}

pub spec fn have_run_out(buffet: Buffet, picks: [Size?], marked: [Bool]) -> Bool {
  marked.size == buffet.servings.size and every dish, servings in buffet.servings {
    not marked[dish] or taken(picks, dish) == servings
  }
}

pub spec fn is_subset(dishes: [Bool], marked: [Bool]) -> Bool {
  dishes.size == marked.size and every dish, is_in in dishes { not is_in or marked[dish] }
}

// The marked dishes have run out, and nobody who eats one could have any other dish instead.
pub spec fn is_bottleneck(buffet: Buffet, picks: [Size?], marked: [Bool]) -> Bool {
  picks.size == buffet.fits.size
    and have_run_out(buffet, picks, marked)
    and every guest, pick in picks {
      if is_among(pick, marked) { is_subset(buffet.fits[guest], marked) }
    }
}

// If all who go without depend on a bottleneck, no other sharing feeds more. It can't feed more
// from inside the bottleneck, which has run out, and all who can eat outside it do so already.
pub proof fn none_feeds_more(buffet: Buffet, picks: [Size?], marked: [Bool], other: [Size?]) {
  require is_sharing(buffet, picks), is_sharing(buffet, other), is_bottleneck(buffet, picks, marked)
  require every guest, pick in picks { pick is not none or is_subset(buffet.fits[guest], marked) }
  claim fed(other) <= fed(picks)

  // In fact it feeds one fewer for each serving that it leaves of a marked dish.
  claim every dish, servings in buffet.servings {
    if marked[dish] { fed(other) + servings - taken(other, dish) <= fed(picks) }
  }

  // Inside the bottleneck, the two are compared a dish at a time.
  prove every end in 0..=marked.size {
    fed_inside(other, marked, end) <= fed_inside(picks, marked, end)
  } by {
    if end > 0 {
      // Each sharing gains what it takes of the next dish.
      add_one_dish(other, marked, Size(end - 1))
      add_one_dish(picks, marked, Size(end - 1))
    }
  }

  // What `other` leaves of one dish isn't made up by those that come after it.
  prove every dish, servings in buffet.servings {
    if marked[dish] {
      fed_inside(other, marked, marked.size) + servings - taken(other, dish)
        <= fed_inside(picks, marked, marked.size)
    }
  } by {
    prove every end in dish + 1..=marked.size {
      fed_inside(other, marked, end) + servings - taken(other, dish)
        <= fed_inside(picks, marked, end)
    } by {
      // As above, both grow a dish at a time.
      add_one_dish(other, marked, Size(end - 1))
      add_one_dish(picks, marked, Size(end - 1))
    }
  }

  // Outside it, they're compared a guest at a time.
  prove every end in 0..=picks.size {
    fed_outside(other[..end], marked) <= fed_outside(picks[..end], marked)
  }

  // In each of them, those two parts add up to all who are fed.
  inside_or_outside(other, marked)
  inside_or_outside(picks, marked)
}

// A sharing, along with the bottleneck which shows that none is better.
pub data Best { buffet: Buffet, picks: List<Size?>, marked: List<Bool> }

pub spec fn is_best(buffet: Buffet, picks: [Size?], marked: [Bool]) -> Bool {
  is_sharing(buffet, picks)
    and is_bottleneck(buffet, picks, marked)
    and every guest, pick in picks { pick is not none or is_subset(buffet.fits[guest], marked) }
}

// `more` differs only in that it may have more of this dish.
pub spec fn is_stretched(less: Buffet, more: Buffet, dish: Size) -> Bool {
  more.fits == less.fits
    and dish < less.servings.size
    and more.servings.size == less.servings.size
    and every other, servings in less.servings {
      if other == dish {
        more.servings[other] >= servings
      } else {
        more.servings[other] == servings
      }
    }
}

// Each serving that's added to a dish feeds one more guest, until no number of them would.
pub proof fn each_serving_helps(least: Best, middle: Best, most: Best, dish: Size) {
  require is_sharing(least.buffet, least.picks), is_sharing(most.buffet, most.picks)
  require is_best(middle.buffet, middle.picks, middle.marked)
  require is_stretched(least.buffet, middle.buffet, dish),
    is_stretched(middle.buffet, most.buffet, dish)
  claim fed(middle.picks) >= fed(most.picks)
    or fed(middle.picks) - fed(least.picks)
      >= middle.buffet.servings[dish] - least.buffet.servings[dish]

  // If the dish is in the bottleneck, the added servings all went. If it isn't, more won't help.
  if middle.marked[dish] {
    none_feeds_more(middle.buffet, middle.picks, middle.marked, least.picks)
  } else {
    none_feeds_more(most.buffet, middle.picks, middle.marked, most.picks)
  }
}

// No serving that's added feeds more than one. As in `none_feeds_more`, the two sharings are
// compared inside the bottleneck and outside it.
pub proof fn no_serving_helps_twice(least: Best, most: Best, dish: Size) {
  require is_best(least.buffet, least.picks, least.marked), is_sharing(most.buffet, most.picks)
  require is_stretched(least.buffet, most.buffet, dish)

  added = most.buffet.servings[dish] - least.buffet.servings[dish]
  claim fed(most.picks) <= fed(least.picks) + added

  marked = least.marked
  prove every end in 0..=marked.size {
    fed_inside(most.picks, marked, end)
      <= fed_inside(least.picks, marked, end) + (if dish < end { added } else { 0 })
  } by {
    if end > 0 {
      add_one_dish(most.picks, marked, Size(end - 1))
      add_one_dish(least.picks, marked, Size(end - 1))
    }
  }

  prove every end in 0..=least.picks.size {
    fed_outside(most.picks[..end], marked) <= fed_outside(least.picks[..end], marked)
  }

  // In each of them, those two parts add up to all who are fed.
  inside_or_outside(least.picks, marked)
  inside_or_outside(most.picks, marked)
}

// How many eat a marked dish that comes before `end`.
pub spec fn fed_inside(picks: [Size?], marked: [Bool], end: Int) -> Int {
  picks.count(pick => is_among(pick, marked) and pick is some(dish) and dish < end)
}

spec fn fed_outside(picks: [Size?], marked: [Bool]) -> Int {
  picks.count(pick => pick is not none and not is_among(pick, marked))
}

pub proof fn add_one_dish(picks: [Size?], marked: [Bool], dish: Size) {
  require dish < marked.size
  claim fed_inside(picks, marked, dish + 1)
    == fed_inside(picks, marked, dish) + (if marked[dish] { taken(picks, dish) } else { 0 })
}

proof fn inside_or_outside(picks: [Size?], marked: [Bool]) {
  claim fed(picks) == fed_inside(picks, marked, marked.size) + fed_outside(picks, marked)
}
