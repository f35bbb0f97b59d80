import ./samples { guest }

expect describe_needs(Needs {}) == "Eats anything"
expect describe_needs(Needs { foods: [:soy, :egg], words: ["kiwi"] }) == "No soy, egg or kiwi"

expect describe_needs(Needs { foods: [:egg, :peanuts], words: ["peanuts", "eggs"] })
  == "No egg or peanuts"

expect describe_needs(Needs { diet: :vegan, foods: [:dairy, :soy] }) == "Vegan, no soy"

expect describe_needs(Needs { foods: [:gluten], words: ["celiac"] }) == "No gluten"
expect describe_needs(Needs { words: ["vegan"] }) == "Eats anything"

expect describe_dish(:main, Needs { diet: :vegan, foods: [:gluten, :egg], words: ["kiwi"] })
  == "vegan main without gluten or kiwi"

expect names(["A", "B", "C", "D", "E", "F"].map(name => guest(name))) == "A, B, C, D and 2 others"
