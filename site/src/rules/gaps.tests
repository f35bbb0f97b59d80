import ./clock_time { at }
import ./example { example_party }
import ./food { Food }
import ./meal { lay_out }
import ./party { Course, Dish }
import ./plan { plan_course }
import ./remedies { find_remedies }
import ./samples {
  DishSeed, FeastSeed, GuestSeed, grow_feast, grow_party, guest, main_dish, numbered_guests,
  party_of, party_without_mains,
}
import ./wording { describe_dish, names }

fn gaps_of(party: Party) -> List<Ask> { find_asks(party, lay_out(party).plans) }

test "the example's gaps are named, and go to different cooks" {
  gaps = gaps_of(example_party())
  expect gaps.map(gap => describe_dish(gap.course, gap.needs))
    == ["vegan main", "side", "vegan dessert"]
  expect gaps.map(gap => names(gap.guests)) == ["Priya and Sam", "Tom, Rosa and Ben", "Priya"]
  expect gaps.map(gap => gap.cook.id() else "host") == ["Ben", "Priya", "Tom"]
}

test "the vegan isn't asked for garlic bread with butter" {
  expect gaps_of(example_party())[1].ideas[0].name == "Tabbouleh"
}

test "there's an idea for every course, even for someone who avoids every kind of food" {
  gaps = gaps_of(party_of([guest("Ann", diet: :vegan, avoids: Food.all)], []))
  expect gaps.size == 4 and gaps.all(gap => not gap.ideas.is_empty())
}

test "a dish that's on the menu isn't suggested again" {
  party = party_of([guest("Ann", diet: :vegan)], [main_dish("chana Masala", 4, has: [:dairy])])
  expect gaps_of(party)[1].ideas[0].name == "Sesame tofu noodles"
}

test "a dish for a latecomer can come late too" {
  party = party_of([guest("Ann"), guest("Bo", arrives: at(21, 0))], [main_dish("Dal", 1)])
  expect gaps_of(party).first_where(gap => gap.course == :main)?.deadline == at(21, 0)
}

test "the suggested dish covers the course" (guests: [GuestSeed; 6], dishes: [DishSeed; 3]) {
  party = grow_party(guests, dishes)
  gaps = find_asks(party, [plan_course(party, :main)])
  expect gaps.is_empty() == plan_course(party, :main).is_covered()
  for gap in gaps {
    for idea in gap.ideas {
      var mended = copy party
      mended.put_dish(Dish {
        ..main_dish("new", gap.guests.size, cook: gap.cook.id()),
        recipe: idea.recipe,
      })

      expect plan_course(mended, :main).is_covered()
    }
  }
}

test "someone who arrives on the dot can be asked to cook" {
  party =
    party_of([guest("Ann"), guest("Bo", arrives: at(19, 0))], [main_dish("Dal", 1, cook: "Ann")])
  expect gaps_of(party).first_where(gap => gap.course == :main)?.cook.id() == "Bo"
}

test "an idea that's on the menu or leads an earlier ask is offered only if no other suits" {
  var party =
    party_without_mains(numbered_guests(4).map(it => Guest { ..it, needs: Needs { diet: :vegan } }))
  party.put_dish(main_dish("Stuffed peppers", 1, has: [:dairy]))
  party.largest_dish = 1
  expect gaps_of(party).map(ask => ask.ideas.map(idea => idea.name)) == [
    ["Chana masala", "Sesame tofu noodles", "Squash and lentil bake"],
    ["Sesame tofu noodles", "Squash and lentil bake"],
    ["Squash and lentil bake"],
    ["Chana masala", "Sesame tofu noodles", "Stuffed peppers", "Squash and lentil bake"],
  ]
}

test "putting the asks on the menu feeds their guests, and takes nobody past their limit" (
  seed: FeastSeed,
) {
  before = grow_feast(seed)
  var party = copy before
  asks = gaps_of(party)
  for i, ask in asks {
    if dish_for(ask, "new {i}") is some(dish) { party.put_dish(dish) }
  }

  for course in Course.all {
    left = asks
      .filter(ask => ask.course == course and ask.cook is :nobody)
      .sum(ask => Int(ask.guests.size))
    expect plan_course(party, course).hungry().size <= left
  }

  for cook in party.guests.map(guest => some(guest.id)) + [none] {
    expect party.servings_by(cook) <= max(before.servings_by(cook), party.limit_of(cook) else 999)
  }
}

test "if every ask is brought, with any of its ideas, every course is covered" (
  seed: FeastSeed,
  choice: u8,
) {
  var party = grow_feast(seed)
  for i, ask in gaps_of(party) {
    recipe = ask.ideas[Int(choice) % ask.ideas.size].recipe
    party.put_dish(Dish {
      ..main_dish("new {i}", ask.guests.size, cook: ask.cook.id()),
      course: ask.course,
      recipe,
    })
  }

  expect Course.all.all(course => plan_course(party, course).is_covered())
}

test "the smallest dish changes no ask's needs or ideas, and no advice" (seed: FeastSeed) {
  party = grow_feast(seed)
  var unrounded = copy party
  unrounded.smallest_dish = 1
  expect gaps_of(party).map(ask => Ask { ..ask, spare: 0 }) == gaps_of(unrounded)
  for plan in lay_out(party).plans {
    expect find_remedies(party, plan) == find_remedies(unrounded, plan)
  }
}
