fn first_ticks(name: Str) -> List<Food> { ask_about(Ingredient { name }).ticks }

test first_ticks {
  "2 eggs"                  => [:egg]
  "light coconut milk"      => []
  "coconut/milk sauce"      => [:dairy]
  "Crunchy PEANUT-BUTTER"   => [:peanuts]
  "chicken stock"           => [:meat]
  "pork sausage"            => [:meat, :pork]
  "vegan butter"            => [:dairy]
  "vegetarian cheese sauce" => [:dairy]
  "gluten-free flour"       => [:gluten]
  "eggnog"                  => []
  "nutty granola"           => []
}

test "an answer isn't added to from the name" {
  foods: List<Food> = if each(true, false) { [:soy] } else { [] }
  expect ask_about(Ingredient { name: "peanut sauce", foods })
    == Question { name: "peanut sauce", ticks: foods }
}
