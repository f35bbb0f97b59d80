import ./avoidance { with_words }
import ./example { example_party }
import ./food { Diet, Food, rules_out }
import ./gaps { find_asks }
import ./meal { lay_out }
import ./older_sheets { brought_up_to_date }
import ./recipe { Ingredient, Recipe }
import ./samples {
  guest, main_dish, party_of, party_of_23, party_with_late_cook, party_short_of_cooks,
}

fn request_to(name: Text?) -> List<Text> {
  party = example_party()
  plans = lay_out(party).plans
  requests = write_requests(party, plans, find_asks(party, plans))
  text = requests.first_where(request => request.cook?.name == name)?.text else ""
  text.lines().map(line => "{line}")
}

test "a cook hears who is counting on their dish" {
  expect request_to("Hana") == [
    "Hi Hana! For Harvest supper, could you bring:",
    "• Bruschetta (baguette, tomatoes, garlic, basil) for 6, by 6:30 pm. Please keep it vegan and free of peanuts and tree nuts, for Priya and Jonas.",
    "If the ingredients change, let me know. Thank you!",
  ]
}

test "a vegetarian dish is to stay so, even if only a pescatarian is counting on it" {
  expect request_to("Maya")[1].ends_with("Please keep it vegetarian, for Hana.")
}

test "a cook is asked for a missing list, or to come earlier" {
  expect request_to("Rosa")[1]
    == "• Famous chili for 6, by 7:00 pm. Please tell me everything that's in it, so I know who can eat it."
  expect request_to("Leo")[1]
    == "• Roast potatoes (potatoes, olive oil, rosemary, salt) for 8, by 7:30 pm. Sides go out at 7:00 pm, so tell me if you can come by then."
}

test "a guest with no dish is asked for the missing one" {
  expect request_to("Ben")[1]
    == "• A vegan main for 4, by 7:00 pm. Chana masala would be perfect. Please tell me everything that goes in it."
}

test "the host's own dishes go in a reminder among the requests" {
  expect request_to(none).size == 3 and request_to(none)[0] == "To have ready for Harvest supper:"
}

test "an unknown ingredient is asked about by name, and only cooks are written to" {
  recipe = Recipe { ingredients: [Ingredient { name: "stock" }], is_complete: true }
  party =
    party_of([guest("Ann"), guest("Bo")], [Dish { ..main_dish("Soup", 2, cook: "Bo"), recipe }])
  requests = write_requests(party, lay_out(party).plans, [])
  expect requests.size == 1 and requests[0].text.contains("Please tell me what's in the stock,")
}

test "a cook is told all that the dish's eaters avoid" (
  diet: Diet,
  kinds: [Food; 2],
  has: List<Food>,
) {
  guests = [
    guest("Ann", diet: diet, avoids: [kinds[0]]),
    Guest { ..guest("Bo"), needs: Needs { foods: [kinds[1]], words: ["kiwi"] } },
  ]

  foods = has.filter(food => not guests.any(one => one.needs.avoids(food)))
  party = party_of(guests, [main_dish("Pie", 2, has: foods)])
  text = write_requests(party, lay_out(party).plans, [])[0].text
  plea = text.cut_text("Please keep it ").1 else ""
  asked = Diet.all.first_where(it => plea.starts_with(it.name)) else :omnivore
  expect Int(asked) >= Int(diet) and plea.ends_with("kiwi, for Ann and Bo.")
  expect kinds.all(food => rules_out(asked, food) or plea.contains(food.label))
}

fn request_for(needs: Needs) -> Text {
  party = party_of([Guest { ..guest("Ann"), needs }], [main_dish("Dal", 1)])
  plans = lay_out(party).plans
  write_requests(party, plans, find_asks(party, plans)).map(it => it.text).join("\n")
}

test "a cook isn't asked to keep a dish free of vegan" {
  expect request_for(with_words(Needs {}, ["vegan"])).ends_with("Please keep it vegan, for Ann.")
}

test "a diet that's typed reads to a cook just as its kinds of food do" (diet: Diet, extra: Food) {
  for name in Diet.all.map(it => "{it.label}") + ["celiac", "coeliac"] {
    typed = with_words(Needs { diet, foods: [extra] }, ["{name}, no kiwi"])
    expect request_for(typed) == request_for(Needs { ..typed, words: ["kiwi"] })
  }
}

test "nuts go unsaid just while both of their kinds are ticked, on an older sheet too" (
  diet: Diet,
  others: List<Food>,
) {
  (word, mark) = (each("nut", "nuts"), each("", "!"))
  rest = others.filter(food => food is not :peanuts | :tree_nuts)
  nuts: List<List<Food>> = [[], [:peanuts], [:tree_nuts], [:peanuts, :tree_nuts]]
  for ticked in nuts {
    needs = Needs { diet, foods: rest + ticked, words: ["walnuts"] }
    ann = Guest { ..guest("Ann"), needs: Needs { ..needs, words: ["walnuts", word, word + mark] } }
    opened = brought_up_to_date(party_of([ann], [])).guests[0].needs
    expect (request_for(opened) == request_for(needs)) == (ticked.size == 2)
  }
}

// Each line that asks for a main, after its cook's name.
fn mains_asked(party: Party) -> List<Text> {
  plans = lay_out(party).plans
  write_requests(party, plans, find_asks(party, plans)).flat_map(request => {
    request.text.lines()
      .filter(line => line.starts_with("• A "))
      .map(line => "{request.cook?.name else "host"} {line}")
  })
}

test "each ask is in its cook's request, with its own needs and its own idea" {
  expect mains_asked(party_of_23()) == [
    "G2 • A vegan main without gluten for 10, by 7:00 pm. Chana masala would be perfect. Please tell me everything that goes in it.",
    "G3 • A main for 10, by 7:00 pm. Lemon roast chicken would be perfect.",
    "G4 • A main for 4, by 7:00 pm. Spinach frittata would be perfect.",
  ]
}

test "what nobody is free to bring is in no request, not even the host's" {
  expect mains_asked(party_short_of_cooks()) == [
    "Ann • A main for 2, by 7:00 pm. Lemon roast chicken would be perfect.",
    "host • A main for 2, by 7:00 pm. Spinach frittata would be perfect.",
  ]

  expect mains_asked(party_with_late_cook()) == [
    "Ann • A main for 1, by 7:00 pm. Lemon roast chicken would be perfect.",
    "Bo • A main for 4, by 7:30 pm. Chana masala would be perfect.",
  ]
}
