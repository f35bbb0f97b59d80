import ./diet { Needs, suits }
import ./samples { recipe_with }

test "a word is found whatever its case, accents or number" {
  expect mentions("Strawberry jam", "strawberries")
  expect mentions("strawberries", " Strawberry ")
  expect mentions("tomato paste", "tomatoes")
  expect mentions("peach", "peaches")
  expect mentions("chili flakes", "chilies")
  expect mentions("jalapeño", "Jalapenos")
  expect mentions("passion-fruit", "passion fruit")
  expect mentions("bay leaves", "bay leaf")
  expect mentions("strawberries", "strawberrys")
  expect mentions("black ground pepper", "black pepper")
  expect mentions("green chillies", "chili") and mentions("chick-peas", "chickpeas")
  expect not mentions("aubergine", "egg")
  expect not mentions("rice", "kiwi")
  expect not suits(recipe_with("kiwis", []), Needs { words: ["Kiwi"] })
}

const numbers: List<(Text, Text)> = [
  ("t", "ts"), ("e", "es"), ("s", "ses"), ("x", "xes"), ("z", "zes"), ("ch", "ches"),
  ("sh", "shes"), ("o", "oes"), ("y", "ies"), ("f", "ves"), ("fe", "ves"),
]

test "a name and its regular plural find each other, wherever they are in an ingredient's name" {
  for stem in ["lo", "zub", "Curry lea"] {
    for (one, many) in numbers {
      for (typed, listed) in [(stem + one, stem + many), (stem + many, stem + one)] {
        for frame in ["_", "2 _", "crushed _, to taste", "(_)", "mini_-style"] {
          name = frame.replace("_", listed)
          needs = Needs { words: [typed], kept: [typed] }
          expect (typed, name, suits(recipe_with(name, []), needs)) == (typed, name, false)
        }
      }
    }
  }
}

test "only a regular plural loses its -es" {
  (word, name) = each(("limes", "lima beans"), ("dates", "datil pepper"), ("roes", "carrot"))
  expect not mentions(name, word)
}
