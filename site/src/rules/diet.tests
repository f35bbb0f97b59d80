import ./samples { recipe_with }

test "each diet rules out more than the one before" {
  eaters = [Food.beef, :fish, :honey, :gluten].map(food => {
    Diet.all.count(diet => suits(recipe_with("it", [food]), Needs { diet }))
  })

  expect eaters == [1, 2, 3, 4]
}

test "an unlisted dish suits only those with no restriction" {
  rice = recipe_with("rice", [])
  unlisted = [
    Recipe { ..rice, is_complete: false },
    Recipe { ingredients: [], is_complete: true },
    Recipe { ..rice, ingredients: rice.ingredients + [Ingredient { name: "secret sauce" }] },
  ]

  for needs in [Needs { diet: :pescatarian }, Needs { foods: [:soy] }, Needs { words: ["kiwi"] }] {
    expect suits(rice, needs)
    expect not unlisted.any(recipe => suits(recipe, needs))
  }

  expect unlisted.all(recipe => suits(recipe, Needs {}))
}

test "avoiding meat includes pork, but avoiding pork leaves other meat" {
  expect not suits(recipe_with("nduja", [:pork]), Needs { foods: [:meat] })
  expect suits(recipe_with("chicken", [:meat]), Needs { foods: [:pork] })
}
