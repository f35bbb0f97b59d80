import ./samples { guest, main_dish, party_of }

fn supper() -> Party {
  party_of([guest("Ann"), guest("Bo")], [main_dish("Pie", 4, cook: "Ann"), main_dish("Dal", 2)])
}

test "putting a dish again replaces it" {
  var party = supper()
  party.put_dish(main_dish("Pie", 9))
  expect party.dishes.map(dish => dish.servings) == [9, 2]
}

test "a guest who drops out takes their dishes along" {
  var party = supper()
  party.remove_guest("Ann")
  expect party.guests == [guest("Bo")] and party.dishes == [main_dish("Dal", 2)]
  expect party.put_dish(main_dish("Pie", 4, cook: "Ann")) fails CookIsNotComing {}
}

test "a saved sheet reads back, unless it breaks the rules" {
  saved = json.encode(supper())
  expect json.try_decode<Party>(saved) == supper()
  expect json.try_decode<Party>(saved.replace(`"cook":"Ann"`, `"cook":"Cy"`)) is none
  expect json.try_decode<Party>(saved.replace(`"id":"Dal"`, `"id":"Pie"`)) is none
  expect json.try_decode<Party>(saved.replace(`"servings":4`, `"servings":0`)) is none
  expect json.try_decode<Party>(saved.replace(`"id":"Bo"`, `"id":"Ann"`)) is none
  expect json.try_decode<Party>(saved.replace(`"arrives":1080`, `"arrives":0`)) is none
}
