// Shares out one course's servings so that as many guests as possible get one. Guests and dishes
// are only positions here. This is bipartite matching, by augmenting paths.

// `fits[guest][dish]` says whether that guest can be given that dish.
pub data Buffet { servings: List<Size>, fits: List<List<Bool>> }
  where fits.all(row => row.size == servings.size)

// How many servings of a dish are taken. `picks` has each guest's dish, if they have one.
pub fn taken(picks: [Size?], dish: Size) -> Size { picks.count(pick => pick == dish) }

// Each guest has at most one serving, it's one that fits, and no dish gives more than it has.
pub spec fn is_sharing(buffet: Buffet, picks: [Size?]) -> Bool {
  picks.size == buffet.fits.size
    and (every guest, pick in picks {
      if pick is some(dish) { dish < buffet.servings.size and buffet.fits[guest][dish] }
    })
    and (every dish, servings in buffet.servings { taken(picks, dish) <= servings })
}

// Serves the guests in the order of `queue`. Someone who has been served may be moved to another
// dish to make room, but never loses their serving, so any who go without are late in the queue.
pub fn share(buffet: Buffet, queue: [Size]) -> List<Size?> {
  proved require every guest in queue { guest < buffet.fits.size }
  claim is_sharing(buffet, result)

  var picks = List<Size?>.filled(buffet.fits.size, none)
  var exhausted = List.filled(buffet.servings.size, false)
  for guest in queue {
    if picks[guest] is not none { continue }

    // Dishes in which one search couldn't make room are no use to any later search.
    var tried = copy exhausted
    if not serve(buffet, guest, edit picks, edit tried) { exhausted = tried }
  }

  picks
}

// Gives the guest a dish that hasn't been tried, moving other guests if that's the only way.
fn serve(buffet: Buffet, guest: Size, edit picks: List<Size?>, edit tried: List<Bool>) -> Bool {
  if most_plentiful(buffet, guest, picks) is some(dish) {
    picks[guest] = dish
    return true
  }

  for dish in 0..buffet.servings.size {
    if tried[dish] or not buffet.fits[guest][dish] { continue }
    if make_room(buffet, dish, edit picks, edit tried) {
      picks[guest] = dish
      return true
    }
  }

  false
}

// Frees one serving of a dish that has run out, by moving one of its eaters to another dish.
fn make_room(buffet: Buffet, dish: Size, edit picks: List<Size?>, edit tried: List<Bool>) -> Bool {
  tried[dish] = true
  for eater in 0..buffet.fits.size {
    if picks[eater] == dish and serve(buffet, eater, edit picks, edit tried) { return true }
  }

  false
}

// People tend to take what there's most of, so this makes for a likely plate.
fn most_plentiful(buffet: Buffet, guest: Size, picks: [Size?]) -> Size? {
  var best: Size? = none, most = 0
  for dish, servings in buffet.servings {
    if not buffet.fits[guest][dish] { continue }
    left = servings - taken(picks, dish)
    if left > most { (best, most) = (dish, left) }
  }

  best
}
