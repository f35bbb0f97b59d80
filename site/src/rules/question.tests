import ./pantry { identify, known_names }

fn first_ticks(name: Str) -> List<Food> { ask_about(Ingredient { name }).ticks }

test first_ticks {
  "2 eggs"                  => [:egg]
  "light coconut milk"      => []
  "coconut/milk sauce"      => [:dairy]
  "Crunchy PEANUT-BUTTER"   => [:peanuts]
  "chicken stock"           => [:meat]
  "meat sauce"              => [:meat, :pork, :beef]
  "lamb meat"               => [:meat, :pork, :beef]
  "pork sausage"            => [:meat, :pork]
  "vegan butter"            => [:dairy]
  "vegetarian cheese sauce" => [:dairy]
  "gluten-free flour"       => [:gluten]
  "eggnog"                  => []
  "nutty granola"           => []
}

test "a known ingredient shows just its own kinds inside a longer name" {
  for name in known_names() {
    shelved = Food.all.filter(food => identify(name).contains(food))
    expect (name, first_ticks("Gran's {name} surprise")) == (name, shelved)
  }
}

test "an answered question isn't added to from its ingredient's name" {
  foods: List<Food> = if each(true, false) { [:soy] } else { [] }
  expect ask_about(Ingredient { name: "peanut sauce", foods })
    == Question { name: "peanut sauce", ticks: foods }
}
