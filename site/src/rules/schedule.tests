import ./plan { plan_course }
import ./samples { guest, main_dish, party_of }

fn put_aside_if_dal_serves(servings: Int) -> List<Text> {
  party = party_of(
    [guest("Ann", diet: :vegan), guest("Bo"), guest("Cy")],
    [main_dish("Dal", servings), main_dish("Pie", 9, has: [:meat])],
  )

  reservations(party, plan_course(party, :main)).flat_map(held => held.guests.map(it => it.name))
}

test "a serving is put aside only if the others could finish the dish" {
  expect put_aside_if_dal_serves(2) == ["Ann"]
  expect put_aside_if_dal_serves(3).is_empty()
}
