import ./clock_time { at }
import ./example { example_party }
import ./food { Food }
import ./meal { lay_out }
import ./party { Dish }
import ./plan { plan_course }
import ./samples { DishSeed, GuestSeed, grow_party, guest, main_dish, party_of }
import ./wording { describe_dish, names }

fn gaps_of(party: Party) -> List<Gap> { find_gaps(party, lay_out(party).plans) }

test "the example's gaps are named, and go to different cooks" {
  gaps = gaps_of(example_party())
  expect gaps.map(gap => describe_dish(gap.course, gap.needs))
    == ["vegan main", "side", "vegan dessert"]
  expect gaps.map(gap => names(gap.guests)) == ["Priya and Sam", "Tom, Rosa and Ben", "Priya"]
  expect gaps.map(gap => gap.cook?.name else "host") == ["Ben", "Priya", "Tom"]
}

test "the vegan isn't asked for garlic bread with butter" {
  expect gaps_of(example_party())[1].ideas[0].name == "Tabbouleh"
}

test "there's an idea for every course, even for someone who avoids every kind of food" {
  gaps = gaps_of(party_of([guest("Ann", diet: :vegan, avoids: Food.all)], []))
  expect gaps.size == 4 and gaps.all(gap => not gap.ideas.is_empty())
}

test "a dish that's on the menu isn't suggested again" {
  party = party_of([guest("Ann", diet: :vegan)], [main_dish("chana Masala", 4, has: [:dairy])])
  expect gaps_of(party)[1].ideas[0].name == "Sesame tofu noodles"
}

test "a dish for a latecomer can come late too" {
  party = party_of([guest("Ann"), guest("Bo", arrives: at(21, 0))], [main_dish("Dal", 1)])
  expect gaps_of(party)[1].deadline == at(21, 0)
}

test "the suggested dish covers the course" (guests: [GuestSeed; 6], dishes: [DishSeed; 3]) {
  party = grow_party(guests, dishes)
  gaps = find_gaps(party, [plan_course(party, :main)])
  expect gaps.is_empty() == plan_course(party, :main).is_covered()
  for gap in gaps {
    for idea in gap.ideas {
      var mended = copy party
      mended.put_dish(Dish {
        ..main_dish("new", gap.guests.size, cook: gap.cook?.id),
        recipe: idea.recipe,
      })

      expect plan_course(mended, :main).is_covered()
    }
  }
}

test "someone who arrives on the dot can be asked to cook" {
  party =
    party_of([guest("Ann"), guest("Bo", arrives: at(19, 0))], [main_dish("Dal", 1, cook: "Ann")])
  expect gaps_of(party).first_where(gap => gap.course == :main)?.cook?.name == "Bo"
}
