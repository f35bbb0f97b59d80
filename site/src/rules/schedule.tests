import ./clock_time { at }
import ./diet { suits }
import ./samples { Choice, DishSeed, GuestSeed, grow_party, guest, main_dish, party_of }

fn put_aside_if_dal_serves(servings: Int) -> List<Text> {
  party = party_of(
    [guest("Ann", diet: :vegan), guest("Bo"), guest("Cy")],
    [main_dish("Dal", servings), main_dish("Pie", 9, has: [:meat])],
  )

  reservations(party, plan_course(party, :main)).flat_map(held => held.guests.map(it => it.name))
}

test "a serving is put aside only if the others could finish the dish" {
  expect put_aside_if_dal_serves(2) == ["Ann"]
  expect put_aside_if_dal_serves(3).is_empty()
}

test "a serving is put aside for a latecomer, unless the dish comes no earlier than they do" {
  times = [("Ann", at(19, 0)), ("Bo", at(19, 1)), ("Cy", at(19, 30)), ("Di", at(0, 30))]
  party = party_of(times.map(((name, time)) => guest(name, arrives: time)), [
    main_dish("Dal", 2),
    main_dish("Pie", 9, cook: "Cy"),
  ])

  held = reservations(party, plan_course(party, :main))
  expect held.map(it => "{it.dish.name} for {it.guests.map(one => one.name).join(", ")}")
    == ["Dal for Bo", "Pie for Di"]
}

test "a late vegan's only serving is kept from a guest who has been waiting with nothing" {
  party = party_of(
    [guest("Ann"), guest("Cy", diet: :vegan, arrives: at(19, 30))],
    [main_dish("Dal", 1, cook: "Cy")],
  )

  held = reservations(party, plan_course(party, :main))
  expect held.flat_map(it => it.guests.map(one => one.name)) == ["Cy"]
}

// Where a guest stands among those who eat at the same time, and which dish takes their fancy.
data Whim { turn: u8, fancy: Choice }

// Plays out the evening, in which guests ignore the plan but leave alone what's been put aside.
fn left_without(party: Party, held: [Reservation], whims: [Whim]) -> List<Guest> {
  var left = party.dishes.map(
    dish => dish.servings - held.filter(it => it.dish == dish).sum(it => it.guests.size)
  )
  var unlucky = List<Guest>()
  times = party.guests.map(one => max(one.arrives, at(19, 0)))
  for seat in List.filled_by(times.size, i => i).sorted_by(i => (times[i], whims[i].turn)) {
    eater = party.guests[seat]
    if held.any(it => it.guests.has(eater)) { continue }
    options = List.filled_by(left.size, i => i).filter(i => {
      dish = party.dishes[i]
      is_here = (party.cook_of(dish)?.arrives else times[seat]) <= times[seat]
      left[i] > 0 and is_here and suits(dish.recipe, eater.needs)
    })

    if options.is_empty() {
      unlucky.push(eater)
    } else {
      left[options[whims[seat].fancy % options.size]] -= 1
    }
  }

  unlucky
}

test "what's put aside is enough, whatever the guests fancy" (
  guests: [GuestSeed; 5],
  dishes: [DishSeed; 3],
  whims: [Whim; 5],
) {
  party = grow_party(guests, dishes)
  plan = plan_course(party, :main)
  unlucky = left_without(party, reservations(party, plan), whims)
  expect unlucky.all(one => not one.needs.is_restricted() or plan.hungry().has(one))
  if plan.is_covered() { expect unlucky == [] }
}

test "each serving to put aside is in the order of events once, as soon as its dish can go out" (
  guests: [GuestSeed; 5],
  dishes: [DishSeed; 3],
) {
  party = grow_party(guests, dishes)
  plan = plan_course(party, :main)
  for held in reservations(party, plan) {
    arrives = party.cook_of(held.dish)?.arrives else at(19, 0)
    times = timeline(party, [plan]).filter(stop => stop.held.has(held)).map(stop => stop.time)
    expect times == [max(arrives, at(19, 0))]
  }
}
