import ./clock_time { at }
import ./food { Food }
import ./party { Limit }
import ./samples {
  Choice, DishSeed, GuestSeed, LimitSeed, grow_party, guest, main_dish, numbered_guests, party_of,
  with_limits,
}

fn remedies_for(party: Party) -> List<Remedy> { find_remedies(party, plan_course(party, :main)) }

test "more of a dish can help someone who can't eat it, by freeing another" {
  (dal, quiche) = (main_dish("Dal", 1), main_dish("Quiche", 1, has: [:egg]))
  guests = [
    guest("Ann", diet: :vegetarian),
    guest("Bo", diet: :vegetarian),
    guest("Cy", diet: :vegan),
  ]
  expect remedies_for(party_of(guests, [dal, quiche])).map(it => it.step)
    == [:make_more(dal, 2), :make_more(quiche, 2)]
}

test "a course isn't put back further than helps" {
  party = party_of(
    [guest("Ann"), guest("Bo", arrives: at(21, 0)), guest("Cy", arrives: at(19, 15))],
    [main_dish("Pie", 5, cook: "Bo"), main_dish("Dal", 5, cook: "Cy")],
  )

  expect remedies_for(party) == [Remedy { step: :serve_later(at(19, 15)), gain: 1 }]
}

test "a list is worth finishing only if what's on it so far would do" {
  (stew, soup) = (
    main_dish("Stew", 4, has: [:meat], is_complete: false),
    main_dish("Soup", 4, is_complete: false),
  )
  expect remedies_for(party_of([guest("Ann", diet: :vegan)], [stew, soup]))
    == [Remedy { step: :list_ingredients(soup), gain: 1 }]
}

test "a sure remedy feeds as many more as it says" (guests: [GuestSeed; 6], dishes: [DishSeed; 3]) {
  party = grow_party(guests, dishes)
  for remedy in remedies_for(party) {
    var mended = copy party
    match remedy.step {
      :make_more(dish, servings) => mended.put_dish(Dish { ..dish, servings })
      :serve_later(time) => mended.serve_at(:main, time)
      :list_ingredients(_) => continue
    }

    expect plan_course(mended, :main).served() == plan_course(party, :main).served() + remedy.gain
  }
}

test "a finished list feeds as many more as was hoped if it's harmless, and never more" (
  guests: [GuestSeed; 6],
  dishes: [DishSeed; 3],
  surprise: List<Food>,
) {
  party = grow_party(guests, dishes)
  for dish in party.dishes {
    hope = remedies_for(party).first_where(it => it.step == :list_ingredients(dish))?.gain else 0
    expect gain_if_finished(party, dish, []) == hope
    expect gain_if_finished(party, dish, surprise) <= hope
  }
}

fn gain_if_finished(party: Party, dish: Dish, foods: List<Food>) -> Int {
  ingredients = dish.recipe.ingredients + [Ingredient { name: "sauce", foods }]
  var mended = copy party
  mended.put_dish(Dish { ..dish, recipe: Recipe { ingredients, is_complete: true } })
  plan_course(mended, :main).served() - plan_course(party, :main).served()
}

test "an ingredient that isn't known may turn out to be harmless" {
  recipe = Recipe { ingredients: [Ingredient { name: "stock" }], is_complete: true }
  soup = Dish { ..main_dish("Soup", 4), recipe }
  expect remedies_for(party_of([guest("Ann", diet: :vegan)], [soup]))
    == [Remedy { step: :list_ingredients(soup), gain: 1 }]
}

test "a remedy is offered wherever one more serving or a later time would help" (
  guests: [GuestSeed; 6],
  dishes: [DishSeed; 3],
) {
  party = grow_party(guests, dishes)
  (served, steps) = (plan_course(party, :main).served(), remedies_for(party).map(it => it.step))
  for dish in party.dishes {
    var stretched = copy party
    stretched.put_dish(Dish { ..dish, servings: dish.servings + 1 })
    expect steps.any(step => step is :make_more(it, _) and it == dish)
      == (plan_course(stretched, :main).served() > served)
  }

  var delayed = copy party
  delayed.serve_at(:main, party.served_at(:dessert))
  expect steps.any(step => step is :serve_later(_))
    == (plan_course(delayed, :main).served() > served)
}

test "the later time is the shortest wait that does the most good, of those that keep the order" (
  guests: [GuestSeed; 6],
  dishes: [DishSeed; 3],
  times: [Choice; 4],
) {
  for course in Course.all {
    var party = grow_party(guests, dishes)
    for dish in copy party.dishes { party.put_dish(Dish { ..dish, course }) }

    // The host may have set the courses in any order.
    for i, other in Course.all {
      party.serve_at(other, at(18, 0) + [0, 20, 80, 120][times[i]])
    }

    (mains, desserts) = (party.served_at(:main), party.served_at(:dessert))
    var best: Remedy? = none
    for time in party.served_at(course)..at(21, 0) by 10 {
      if (course == :starter and time > mains) or (course != :dessert and time > desserts) { break }
      var delayed = copy party
      delayed.serve_at(course, time)
      gain = plan_course(delayed, course).served() - plan_course(party, course).served()
      if gain > (best?.gain else 0) { best = Remedy { step: :serve_later(time), gain } }
    }

    offered = find_remedies(party, plan_course(party, course))
    expect offered.first_where(it => it.step is :serve_later(_)) == best
  }
}

fn lasagna_advice(largest_dish: Servings, limit: Limit?) -> List<(Int, Int)> {
  var party = party_of(numbered_guests(14), [main_dish("Lasagna", 8, cook: "G1")])
  party.largest_dish = largest_dish
  party.put_guest(guest("G1", limit: limit))
  remedies_for(party).map(remedy => match remedy.step {
    :make_more(_, servings) => (Int(servings), remedy.gain)
    else => panic("only a stretch can help")
  })
}

test "a stretch goes no further than the largest dish, or its cook's limit" {
  expect lasagna_advice(10, none) == [(10, 2)]
  expect lasagna_advice(20, none) == [(14, 6)]
  expect lasagna_advice(10, 9) == [(9, 1)]
  expect lasagna_advice(10, each(0, 6, 8)) == []
  expect lasagna_advice(each(1, 8), none) == []
}

test "a stretch is the least that does the most good, of those within the limits" (
  guests: [GuestSeed; 6],
  dishes: [DishSeed; 3],
  limits: LimitSeed,
  is_by_host: Bool,
) {
  var party = with_limits(grow_party(guests, dishes), limits)
  if is_by_host { party.put_dish(Dish { ..party.dishes[0], cook: none }) }
  for dish in party.dishes {
    limit = if party.cook_of(dish) is some(cook) { cook.limit } else { party.host_limit }
    var best: Remedy? = none
    for servings in dish.servings + 1..=party.largest_dish {
      var stretched = copy party
      stretched.put_dish(Dish { ..dish, servings })
      total = stretched.dishes_by(dish.cook).sum(it => Int(it.servings))
      if limit is some(most) and total > most { break }
      gain = plan_course(stretched, :main).served() - plan_course(party, :main).served()
      if gain > (best?.gain else 0) { best = Remedy { step: :make_more(dish, servings), gain } }
    }

    expect remedies_for(party).first_where(it => it.step is :make_more(of, _) and of == dish)
      == best
  }
}
