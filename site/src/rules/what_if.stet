// Lemmas that compare how many a course feeds on two sheets, for the proofs in remedies.stet.
import ./buffet { Best, each_serving_helps, is_stretched, no_serving_helps_twice, none_feeds_more }
import ./party { Course, Dish, Party, Servings }
import ./plan { can_serve, feeds, shows_most }

spec fn offers_no_more(less: Party, more: Party, course: Course) -> Bool {
  less.guests == more.guests
    and less.dishes.size == more.dishes.size
    and every j, dish in less.dishes {
      dish.servings <= more.dishes[j].servings and every guest in less.guests {
        if can_serve(less, course, dish, guest) { can_serve(more, course, more.dishes[j], guest) }
      }
    }
}

pub proof fn less_feeds_no_more(less: Party, more: Party, course: Course, few: Int, many: Int) {
  require feeds(less, course, few), feeds(more, course, many), offers_no_more(less, more, course)
  claim few <= many

  prove every a: Best {
    every b: Best {
      if shows_most(a, less, course, few) and shows_most(b, more, course, many) { few <= many }
    }
  } by {
    none_feeds_more(b.buffet, b.picks, b.marked, a.picks)
  }
}

// A stretch feeds no more extra guests than it adds servings.
pub proof fn gain_fits(
  party: Party,
  trial: Party,
  dish: Dish,
  largest: Servings,
  served: Int,
  count: Int,
) {
  require party.dishes.has(dish), feeds(party, dish.course, served), dish.servings <= largest
  require trial.is_with_dish(party, Dish { ..dish, servings: largest }),
    feeds(trial, dish.course, count)
  claim count - served <= largest - dish.servings

  position = party.dishes.find_where(other => other.id == dish.id) else return
  prove every least: Best {
    every most: Best {
      if shows_most(least, party, dish.course, served)
          and shows_most(most, trial, dish.course, count) {
        count - served <= largest - dish.servings
      }
    }
  } by {
    no_serving_helps_twice(least, most, position)
  }
}

// If a dish of `largest` servings feeds so many more guests in `trial`, then adding just that many
// servings feeds them too.
pub proof fn stretching_is_enough(
  party: Party,
  mended: Party,
  trial: Party,
  dish: Dish,
  servings: Servings,
  largest: Servings,
  served: Int,
  count: Int,
) {
  require party.dishes.has(dish), feeds(party, dish.course, served)
  require mended.is_with_dish(party, Dish { ..dish, servings }), feeds(mended, dish.course, count)
  require trial.is_with_dish(party, Dish { ..dish, servings: largest }), dish.servings <= largest
  require feeds(trial, dish.course, served + servings - dish.servings)
  claim count == served + servings - dish.servings

  (course, hoped) = (dish.course, served + servings - dish.servings)
  position = party.dishes.find_where(other => other.id == dish.id) else return
  gain_fits(party, trial, dish, largest, served, hoped)
  less_feeds_no_more(party, trial, course, served, hoped)
  less_feeds_no_more(mended, trial, course, count, hoped)
  prove every least: Best {
    every middle: Best {
      every most: Best {
        if shows_most(least, party, course, served)
            and shows_most(middle, mended, course, count)
            and shows_most(most, trial, course, hoped) {
          count >= hoped
        }
      }
    }
  } by {
    // The three buffets are the same, apart from the size of this dish.
    only_servings_differ(party, mended, course, least, middle, position, servings, served, count)
    only_servings_differ(mended, trial, course, middle, most, position, largest, count, hoped)
    each_serving_helps(least, middle, most, position)
  }
}

proof fn only_servings_differ(
  less: Party,
  more: Party,
  course: Course,
  a: Best,
  b: Best,
  position: Size,
  servings: Servings,
  few: Int,
  many: Int,
) {
  require position < less.dishes.size and less.dishes[position].servings <= servings
  require more.guests == less.guests
    and every it: Course { more.served_at(it) == less.served_at(it) }
  require more.dishes
    == less.dishes.with_item_at(position, Dish { ..less.dishes[position], servings })
  require shows_most(a, less, course, few), shows_most(b, more, course, many)
  claim is_stretched(a.buffet, b.buffet, position)
}
