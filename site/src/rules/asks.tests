import ./buffet { Buffet, fed }
import ./clock_time { at, spoken }
import ./meal { lay_out }
import ./party { Dish }
import ./samples {
  FeastSeed, grow_feast, guest, main_dish, numbered_guests, party_of, party_of_23,
  party_short_of_cooks, party_with_late_cook, party_without_mains,
}
import ./sharing { share }

// The asks before gaps.stet has given them their needs and ideas.
fn bare_asks(party: Party) -> List<Ask> {
  var asks = divide(party, missing_servings(party, lay_out(party).plans))
  round_up(party, edit asks)
  asks
}

fn name_of(cook: Cook) -> Text {
  match cook {
    :guest(guest) => guest.name
    :host => "host"
    :nobody => "nobody"
  }
}

fn summary(party: Party) -> List<Text> {
  bare_asks(party).map(ask => {
    eaters = ask.guests.map(guest => guest.name).join(" ")
    "{name_of(ask.cook)}: {ask.course.noun} by {spoken(ask.deadline)} for {eaters}"
  })
}

test "a large gap is split up, with the restricted guests first" {
  expect summary(party_of_23()) == [
    "G2: main by 7:00 pm for G12 G23 G1 G2 G3 G4 G5 G6 G7 G8",
    "G3: main by 7:00 pm for G9 G10 G11 G13 G14 G15 G16 G17 G18 G19",
    "G4: main by 7:00 pm for G20 G21 G22",
  ]
}

test "the host is asked once the guests are at their limits, and then nobody is" {
  expect summary(party_short_of_cooks()) == [
    "Ann: main by 7:00 pm for Ann Bo",
    "host: main by 7:00 pm for Cy Di",
    "nobody: main by 7:00 pm for Ed",
  ]
}

test "a late cook is asked only for those who eat as late" {
  expect summary(party_with_late_cook()) == [
    "Ann: main by 7:00 pm for Ann",
    "nobody: main by 7:00 pm for Cy",
    "Bo: main by 7:30 pm for Bo",
  ]
}

test "an early cook's servings aren't spent on what a late one could bring" {
  var party = party_of([guest("Ann", limit: 3), guest("Bo", arrives: at(19, 45), limit: 5)], [])
  party.host_limit = 0
  expect summary(party) == [
    "Ann: starter by 6:30 pm for Ann",
    "Ann: main by 7:00 pm for Ann",
    "Ann: side by 7:00 pm for Ann",
    "Bo: starter by 7:45 pm for Bo",
    "Bo: main by 7:45 pm for Bo",
    "Bo: side by 7:45 pm for Bo",
    "Bo: dessert by 8:00 pm for Ann Bo",
  ]
}

test "what nobody can bring is one ask, however large" {
  var party = party_without_mains(numbered_guests(25).map(it => Guest { ..it, limit: 0 }))
  party.host_limit = 0
  expect bare_asks(party).map(ask => (ask.cook, ask.guests.size)) == [(Cook.nobody, 25)]
}

test "a guest who has a main is asked before one who hasn't, unless they have more to cook" {
  var party = party_without_mains([guest("Ann", diet: :vegan), guest("Bo")])
  party.put_dish(main_dish("Pie", 2, has: [:meat]))
  expect summary(party) == ["Bo: main by 7:00 pm for Ann"]
  party.put_dish(main_dish("Pie", 2, has: [:meat], cook: "Bo"))
  expect summary(party) == ["Ann: main by 7:00 pm for Ann"]
}

test "a sheet with no guests has no asks" { expect summary(party_of([], [])) == [] }

fn sizes(party: Party) -> List<Text> {
  bare_asks(party).map(ask => "{name_of(ask.cook)}: {ask.course.noun} for {ask.servings()}")
}

test "an ask is rounded up only as far as its cook's limit, counting their dishes" {
  (limit, size) = each((3, 1), (4, 2), (5, 3), (6, 4), (7, 4))
  var party = party_without_mains([guest("Ann", limit: limit)])
  party.put_dish(Dish { ..main_dish("Slaw", 2, cook: "Ann"), course: :side })
  expect sizes(party) == ["Ann: main for {size}"]
}

test "the host's ask is rounded up within their limit, and one that has no cook isn't at all" {
  (limit, ask) =
    each((90, "nobody: main for 1"), (93, "host: main for 3"), (99, "host: main for 4"))
  var party = party_without_mains([guest("Ann", limit: 0)])
  party.host_limit = limit
  expect sizes(party) == [ask]
}

test "an ask is rounded up only as far as the largest dish" {
  (largest, size) = each((1, 1), (3, 3), (999, 999))
  var party = party_without_mains([guest("Ann")])
  party.smallest_dish = 999
  party.largest_dish = largest
  expect sizes(party) == ["Ann: main for {size}"]
}

test "spare servings get just the room that's left once everyone is fed, the first ask first" {
  var party = party_of([guest("Ann", limit: 8)], [])
  party.host_limit = 0
  expect sizes(party)
    == ["Ann: starter for 4", "Ann: main for 2", "Ann: side for 1", "Ann: dessert for 1"]
}

test "the smallest dish changes no plate, and nothing about an ask but its size" (seed: FeastSeed) {
  party = grow_feast(seed)
  var unrounded = copy party
  unrounded.smallest_dish = 1
  expect lay_out(party) == lay_out(unrounded)
  expect bare_asks(party).map(ask => Ask { ..ask, spare: 0 }) == bare_asks(unrounded)
}

// How many more servings each guest may be asked for, and last the host.
fn room_of_cooks(party: Party) -> List<Int> {
  cooks = party.guests.map(it => (some(it.id), it.limit)) + [(none, party.host_limit)]
  cooks.map(
    ((id, limit)) => max(0, (limit else 999) - party.dishes_by(id).sum(dish => Int(dish.servings)))
  )
}

// README.md's steps, with a tally for each cook and a walk through the evening in place of a sort.
fn model(party: Party) -> List<Ask> {
  cooks = party.guests.map(it => Cook.guest(it)) + [Cook.host]
  var room = room_of_cooks(party), asks = List<Ask>()
  var jobs = party.guests.map(it => Int(party.dishes_by(it.id).size))
  plans = lay_out(party).plans
  for time in at(18, 0)..=at(20, 0) by 40 {
    for plan in plans {
      course = plan.course
      due = plan.hungry().filter(it => max(it.arrives, party.served_at(course)) == time)
      for eater in due.filter(it => it.needs.is_restricted())
          + due.filter(it => not it.needs.is_restricted()) {
        var found = asks.find_where(
          ask => ask.course == course
            and ask.guests.size < party.largest_dish
            and cooks.find(ask.cook) is some(i)
            and room[i] > 0
        )
        if found is none {
          var cook = if room[party.guests.size] > 0 { Cook.host } else { Cook.nobody }
          var lowest = 999
          for i, other in party.guests {
            rank = 2 * jobs[i] + Int(plan.hungry().has(other))
            if other.arrives <= time and room[i] > 0 and rank < lowest {
              (cook, lowest) = (:guest(other), rank)
            }
          }

          if cook is :guest(it) and party.guests.find(it) is some(i) { jobs[i] += 1 }
          if cook is not :nobody or not asks.any(ask => ask.course == course and ask.cook == cook) {
            asks.push(Ask { course, cook, guests: [], deadline: time })
          }

          found = asks.find_last_where(ask => ask.course == course and ask.cook == cook)
        }

        edit ask = asks[found else panic("every serving has an ask")]
        ask.guests.push(eater)
        if cooks.find(ask.cook) is some(i) { room[i] -= 1 }
      }
    }
  }

  for edit ask in asks {
    i = cooks.find(ask.cook) else continue
    for size in ask.guests.size + 1..=party.smallest_dish {
      if size <= party.largest_dish and room[i] > 0 {
        ask.spare += 1
        room[i] -= 1
      }
    }
  }

  asks
}

test "the asks are those of a plain model" (seed: FeastSeed) {
  party = grow_feast(seed)
  expect bare_asks(party) == model(party)
}

test "as many servings have a cook as in the best matching of servings to cooks" (seed: FeastSeed) {
  party = grow_feast(seed)
  times =
    lay_out(party).plans.flat_map(plan => plan.hungry().map(it => eats_at(party, it, plan.course)))
  buffet = Buffet {
    servings: room_of_cooks(party).map(it => Size(it)),
    fits: times.map(time => party.guests.map(it => it.arrives <= time) + [true]),
  }

  best = share(buffet, List.filled_by(times.size, i => Size(i)))
  expect bare_asks(party).filter(ask => ask.cook is not :nobody).sum(ask => Int(ask.guests.size))
    == fed(best)
}
