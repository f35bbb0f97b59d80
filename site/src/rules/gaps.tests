import ./clock_time { at }
import ./example { example_party }
import ./food { Food }
import ./meal { lay_out }
import ./party { Course, Dish }
import ./plan { plan_course }
import ./remedies { find_remedies }
import ./samples {
  DishSeed, FeastSeed, GuestSeed, grow_feast, grow_party, guest, main_dish, numbered_guests,
  party_of, party_without_mains,
}
import ./wording { describe_dish, names }

fn asks_of(party: Party) -> List<Ask> { find_asks(party, lay_out(party).plans) }

test "the example's asks are named, and go to different cooks" {
  asks = asks_of(example_party())
  expect asks.map(ask => describe_dish(ask.course, ask.needs))
    == ["vegan main", "side", "vegan dessert"]
  expect asks.map(ask => names(ask.guests)) == ["Priya and Sam", "Tom, Rosa and Ben", "Priya"]
  expect asks.map(ask => ask.cook.id() else "host") == ["Ben", "Priya", "Tom"]
}

test "the vegan isn't asked for garlic bread with butter" {
  expect asks_of(example_party())[1].ideas[0].name == "Tabbouleh"
}

test "there's an idea for every course, even for someone who avoids every kind of food" {
  asks = asks_of(party_of([guest("Ann", diet: :vegan, avoids: Food.all)], []))
  expect asks.size == 4 and asks.all(ask => not ask.ideas.is_empty())
}

test "a dish that's on the menu isn't suggested again" {
  party = party_of([guest("Ann", diet: :vegan)], [main_dish("chana Masala", 4, has: [:dairy])])
  expect asks_of(party)[1].ideas[0].name == "Sesame tofu noodles"
}

test "a dish for a latecomer can come late too" {
  party = party_of([guest("Ann"), guest("Bo", arrives: at(21, 0))], [main_dish("Dal", 1)])
  expect asks_of(party).first_where(ask => ask.course == :main)?.deadline == at(21, 0)
}

test "someone who arrives on the dot can be asked to cook" {
  party =
    party_of([guest("Ann"), guest("Bo", arrives: at(19, 0))], [main_dish("Dal", 1, cook: "Ann")])
  expect asks_of(party).first_where(ask => ask.course == :main)?.cook.id() == "Bo"
}

test "an idea that's on the menu or leads an earlier ask is offered only if no other suits" {
  var party =
    party_without_mains(numbered_guests(4).map(it => Guest { ..it, needs: Needs { diet: :vegan } }))
  party.put_dish(main_dish("Stuffed peppers", 1, has: [:dairy]))
  party.largest_dish = 1
  expect asks_of(party).map(ask => ask.ideas.map(idea => idea.name)) == [
    ["Chana masala", "Sesame tofu noodles", "Squash and lentil bake"],
    ["Sesame tofu noodles", "Squash and lentil bake"],
    ["Squash and lentil bake"],
    ["Chana masala", "Sesame tofu noodles", "Stuffed peppers", "Squash and lentil bake"],
  ]
}

test "putting the asks on the menu feeds their guests, and takes nobody past their limit" (
  seed: FeastSeed,
) {
  before = grow_feast(seed)
  var party = copy before
  asks = asks_of(party)
  for i, ask in asks {
    if dish_for(ask, "new {i}") is some(dish) { party.put_dish(dish) }
  }

  for course in Course.all {
    left = asks
      .filter(ask => ask.course == course and ask.cook is :nobody)
      .sum(ask => Int(ask.guests.size))
    expect plan_course(party, course).hungry().size <= left
  }

  for cook in party.guests.map(guest => some(guest.id)) + [none] {
    expect party.servings_by(cook) <= max(before.servings_by(cook), party.limit_of(cook) else 999)
  }
}

// Brings each ask's first idea, then each one's second, and so on, with no spare servings.
fn expect_any_ideas_to_cover(party: Party, asks: [Ask]) {
  for choice in 0..(asks.map(ask => ask.ideas.size).max() else 1) {
    var mended = copy party
    for i, ask in asks {
      mended.put_dish(Dish {
        ..main_dish("new {i}", ask.guests.size, cook: ask.cook.id()),
        course: ask.course,
        recipe: ask.ideas[choice % ask.ideas.size].recipe,
      })
    }

    expect Course.all.all(course => plan_course(mended, course).is_covered())
  }
}

test "if every ask is brought, with any of its ideas, every course is covered" (seed: FeastSeed) {
  party = grow_feast(seed)
  expect_any_ideas_to_cover(party, asks_of(party))
}

test "at a small party with no limits, a course has one ask if it's short, and none if it's covered" (
  guests: [GuestSeed; 6],
  dishes: [DishSeed; 3],
) {
  party = grow_party(guests, dishes)
  asks = asks_of(party)
  for course in Course.all {
    expect asks.count(ask => ask.course == course)
      == Int(not plan_course(party, course).is_covered())
  }

  expect_any_ideas_to_cover(party, asks)
}

test "an ask that has no cook becomes a dish from the host, of no more than a dish can hold" {
  (count, servings) = each((999, 999), (1000, 999))
  ask = Ask { course: :side, cook: :nobody, guests: numbered_guests(count), deadline: at(19, 0) }
  expect ask_as_dish(ask, "id", "Slaw", Recipe {})
    == Dish { id: "id", name: "Slaw", course: :side, servings }
}

test "the smallest dish changes no ask's needs or ideas, and no advice" (seed: FeastSeed) {
  party = grow_feast(seed)
  var unrounded = copy party
  unrounded.smallest_dish = 1
  expect asks_of(party).map(ask => Ask { ..ask, spare: 0 }) == asks_of(unrounded)
  for plan in lay_out(party).plans {
    expect find_remedies(party, plan) == find_remedies(unrounded, plan)
  }
}
