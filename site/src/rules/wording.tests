expect describe_needs(Needs {}) == "Eats anything"
expect describe_needs(Needs { foods: [:soy, :egg], words: ["kiwi"] }) == "No soy, egg or kiwi"
expect describe_needs(Needs { diet: :vegan, foods: [:dairy, :soy] }) == "Vegan, no soy"
