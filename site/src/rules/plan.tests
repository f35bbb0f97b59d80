import ./clock_time { at }
import ./samples { guest, main_dish, party_of }

fn mains_of(party: Party) -> List<Text> {
  plan_course(party, :main).places.map(place => place.dish?.name else "nothing")
}

test "a course isn't covered if two guests each depend on the same serving" {
  party = party_of(
    [guest("Ann", diet: :vegan), guest("Bo", avoids: [:gluten])],
    [main_dish("Pie", 12, has: [:meat, :gluten]), main_dish("Dal", 1)],
  )

  expect mains_of(party) == ["Dal", "nothing"]
  expect not plan_course(party, :main).is_covered()
}

test "an unlisted dish feeds only those with no restriction" {
  party = party_of(
    [guest("Ann", avoids: [:soy]), guest("Bo")],
    [main_dish("Stew", 9, is_complete: false)],
  )
  expect mains_of(party) == ["nothing", "Stew"]
}

test "a dish counts for its own course alone" {
  party = party_of([guest("Ann")], [main_dish("Dal", 9)])
  expect Course.all.filter(course => plan_course(party, course).is_covered()) == [:main]
}

test "a late dish feeds only those who come as late, until the course is put back" {
  var party = party_of(
    [
      guest("Ann", arrives: at(19, 29)),
      guest("Bo", arrives: at(19, 30)),
      guest("Cy", arrives: at(0, 15)),
    ],
    [main_dish("Pie", 9, cook: "Bo")],
  )

  expect mains_of(party) == ["nothing", "Pie", "Pie"]
  party.serve_at(:main, at(19, 30))
  expect mains_of(party) == ["Pie", "Pie", "Pie"]
}

test "a shortage falls on the last to come of those who eat anything" {
  party = party_of(
    [guest("Ann", arrives: at(18, 30)), guest("Bo"), guest("Cy", diet: :vegan, arrives: at(21, 0))],
    [main_dish("Dal", 2)],
  )

  expect mains_of(party) == ["nothing", "Dal", "Dal"]
}

test "nothing is covered before there are guests" {
  expect not plan_course(party_of([], [main_dish("Dal", 2)]), :main).is_covered()
}
