// Shares out one course so that as many guests as possible get a serving. This is bipartite
// matching, by augmenting paths.
import ./buffet {
  Buffet, fed, is_subset, have_run_out, is_among, is_best, is_bottleneck, is_sharing,
  none_feeds_more, taken,
}

// Serves the guests in the order of `queue`. Someone who has been served may be moved to another
// dish to make room, but never loses their serving to someone who is later in the queue.
pub fn share(buffet: Buffet, queue: [Size]) -> List<Size?> {
  proved require every guest in queue { guest < buffet.fits.size }
  proved require every guest, _ in buffet.fits { queue.has(guest) }
  claim is_sharing(buffet, result)
  claim any marked: List<Bool> { is_best(buffet, result, marked) }
  claim every other: List<Size?> {
    if is_sharing(buffet, other) { fed(other) <= fed(result) }
  }

  var picks = List<Size?>.filled(buffet.fits.size, none)
  var exhausted = List.filled(buffet.servings.size, false)
  for turn, guest in queue {
    // Whoever has gone without so far could only have eaten from the exhausted dishes.
    invariant is_sharing(buffet, picks) and is_bottleneck(buffet, picks, exhausted)
    invariant every earlier in queue[..turn] {
      picks[earlier] is not none or is_subset(buffet.fits[earlier], exhausted)
    }

    if picks[guest] is not none { continue }

    // Dishes in which one search couldn't make room are no use to any later search.
    var tried = copy exhausted
    if not serve(buffet, guest, edit picks, edit tried) { exhausted = tried }
  }

  prove every other: List<Size?> {
    if is_sharing(buffet, other) { fed(other) <= fed(picks) }
  } by {
    none_feeds_more(buffet, picks, exhausted, other)
  }

  picks
}

// Gives the guest a dish that hasn't been tried, moving other guests if that's the only way.
fn serve(buffet: Buffet, guest: Size, edit picks: List<Size?>, edit tried: List<Bool>) -> Bool {
  proved require is_sharing(buffet, picks) and have_run_out(buffet, picks, tried)
  proved require guest < picks.size and (picks[guest] is none or is_among(picks[guest], tried))
  claim is_sharing(buffet, picks)
  claim if result {
    picks[guest] is not none
      and not is_among(picks[guest], old tried)
      and (every other, pick in old picks {
        other == guest or is_fair_move(pick, picks[other], old tried)
      })
      and (every dish, was_tried in old tried {
        if was_tried {
          taken(picks, dish) == buffet.servings[dish] - Int(old picks[guest] == dish)
        }
      })
  } else {
    identical(picks, old picks)
      and is_dead_end(buffet, picks, old tried, tried)
      and is_subset(buffet.fits[guest], tried)
  }

  if most_plentiful(buffet, guest, picks) is some(dish) {
    picks[guest] = dish
    return true
  }

  for dish, fits in buffet.fits[guest] {
    invariant identical(picks, old picks) and is_dead_end(buffet, picks, old tried, tried)
    invariant every earlier in 0..dish { not buffet.fits[guest][earlier] or tried[earlier] }

    if fits and not tried[dish] and make_room(buffet, dish, edit picks, edit tried) {
      picks[guest] = dish
      return true
    }
  }

  false
}

// Frees one serving of a dish that has run out, by moving one of its eaters to another dish.
fn make_room(buffet: Buffet, dish: Size, edit picks: List<Size?>, edit tried: List<Bool>) -> Bool {
  proved require is_sharing(buffet, picks) and have_run_out(buffet, picks, tried)
  proved require dish < tried.size
    and not tried[dish]
    and taken(picks, dish) == buffet.servings[dish]
  claim is_sharing(buffet, picks)
  claim if result {
    taken(picks, dish) < buffet.servings[dish]
      and have_run_out(buffet, picks, old tried)
      and (every guest, pick in old picks { is_fair_move(pick, picks[guest], old tried) })
  } else {
    identical(picks, old picks) and is_dead_end(buffet, picks, old tried, tried) and tried[dish]
  }

  tried[dish] = true
  spec at_first = tried
  for eater in 0..buffet.fits.size {
    invariant identical(picks, old picks) and is_dead_end(buffet, picks, at_first, tried)

    if picks[eater] == dish and serve(buffet, eater, edit picks, edit tried) { return true }
  }

  false
}

// People tend to take what there's most of, so this makes for a likely plate.
fn most_plentiful(buffet: Buffet, guest: Size, picks: [Size?]) -> Size? {
  proved require guest < buffet.fits.size
  claim match result {
    some(dish) => is_on_offer(buffet, guest, picks, dish)
    none => every dish, _ in buffet.servings { not is_on_offer(buffet, guest, picks, dish) }
  }

  var best: Size? = none, most = 0
  for dish, servings in buffet.servings {
    invariant match best {
      some(found) => is_on_offer(buffet, guest, picks, found) and most > 0
      none => most == 0
        and every earlier in 0..dish { not is_on_offer(buffet, guest, picks, earlier) }
    }

    if not buffet.fits[guest][dish] { continue }
    left = servings - taken(picks, dish)
    if left > most { (best, most) = (dish, left) }
  }

  best
}

spec fn is_on_offer(buffet: Buffet, guest: Size, picks: [Size?], dish: Size) -> Bool {
  guest < buffet.fits.size
    and dish < buffet.servings.size
    and buffet.fits[guest][dish]
    and taken(picks, dish) < buffet.servings[dish]
}

// A guest stays as they are, or moves from one untried dish to another.
spec fn is_fair_move(from: Size?, to: Size?, tried: [Bool]) -> Bool {
  from == to
    or (from is not none
      and to is not none
      and not is_among(from, tried)
      and not is_among(to, tried))
}

// A search that began with `before` has failed. Every dish that it tried has run out, and their
// eaters have nowhere untried to go.
spec fn is_dead_end(buffet: Buffet, picks: [Size?], before: [Bool], tried: [Bool]) -> Bool {
  picks.size == buffet.fits.size
    and have_run_out(buffet, picks, tried)
    and is_subset(before, tried)
    and every guest, pick in picks {
      if is_among(pick, tried) and not is_among(pick, before) {
        is_subset(buffet.fits[guest], tried)
      }
    }
}
