import ./samples { guest, main_dish, party_of }

fn supper() -> Party {
  party_of([guest("Ann"), guest("Bo")], [main_dish("Pie", 4, cook: "Ann"), main_dish("Dal", 2)])
}

test "putting a dish again replaces it" {
  var party = supper()
  party.put_dish(main_dish("Pie", 9))
  expect party.dishes.map(dish => dish.servings) == [9, 2]
}

test "a guest who drops out takes their dishes along" {
  var party = supper()
  party.remove_guest("Ann")
  expect party.guests == [guest("Bo")] and party.dishes == [main_dish("Dal", 2)]
  expect party.put_dish(main_dish("Pie", 4, cook: "Ann")) fails CookIsNotComing {}
}

test "a saved sheet reads back, unless it breaks the rules" {
  saved = json.encode(supper())
  expect json.try_decode<Party>(saved) == supper()
  expect json.try_decode<Party>(saved.replace(`"cook":"Ann"`, `"cook":"Cy"`)) is none
  expect json.try_decode<Party>(saved.replace(`"id":"Dal"`, `"id":"Pie"`)) is none
  expect json.try_decode<Party>(saved.replace(`"servings":4`, `"servings":0`)) is none
  expect json.try_decode<Party>(saved.replace(`"id":"Bo"`, `"id":"Ann"`)) is none
  expect json.try_decode<Party>(saved.replace(`"arrives":1080`, `"arrives":0`)) is none
}

test "limits are saved, and a sheet is refused if one is out of range" {
  var party = supper()
  party.put_guest(Guest { ..guest("Bo"), limit: 0 })
  party.host_limit = 999
  party.largest_dish = 1
  saved = json.encode(party)
  expect json.try_decode<Party>(saved) == party
  expect json.try_decode<Party>(saved.replace(`"limit":0`, `"limit":-1`)) is none
  expect json.try_decode<Party>(saved.replace(`"host_limit":999`, `"host_limit":1000`)) is none
  expect json.try_decode<Party>(saved.replace(`"largest_dish":1`, `"largest_dish":0`)) is none
}

test "an older sheet and a new one have a largest dish of 10, and no limits" {
  older = json.decode<Party>(
    `{"title":"Picnic","times":[1110,1140,1140,1200],"dishes":[],`
      + `"guests":[{"id":"a","name":"Ann","arrives":1110}]}`
  )

  expect older.guests[0].limit is none
  expect [older, Party("Picnic")].all(
    party => party.largest_dish == 10 and party.host_limit is none
  )
}

test "the smallest dish is 4 on a new sheet and 1 on an older one, and has to be in range" {
  saved = json.encode(supper())
  for (field, smallest) in [
    (`,"smallest_dish":4`, some(4)),
    ("", some(1)),
    (`,"smallest_dish":999`, some(999)),
    (`,"smallest_dish":0`, none),
    (`,"smallest_dish":1000`, none),
  ] {
    opened = json.try_decode<Party>(saved.replace(`,"smallest_dish":4`, field))
    expect opened.map(party => Int(party.smallest_dish)) == smallest
  }
}
