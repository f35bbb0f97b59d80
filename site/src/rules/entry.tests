test "no food is taken for filler, and nor is a word that could turn the meaning round" {
  expect filler.filter(word => foods_called(word) is not none) == []
  word =
    each("not", "can", "except", "but", "only", "unless", "fine", "ok", "raw", "cooked", "traces")
  expect things_named("no kiwi, {word}") == ["kiwi", word]
}

test "each kind of food is called by its label, and each diet by its name" {
  for food in Food.all {
    for name in food.label.split('/') { expect foods_called(name) == some([food]) }
  }

  meats: List<Food> = [:meat, :pork, :beef, :rennet]
  expect foods_called("pescatarian") == meats
  expect foods_called("vegetarian") == meats + [:fish, :shellfish]
  expect foods_called("vegan") == meats + [:fish, :shellfish, :dairy, :egg, :honey]
}

test "an ingredient stands for the kinds on its shelf, though pork and beef don't mean all meat" {
  expect known_names().filter(name => foods_called(name) != foods_named(name)) == ["pork", "beef"]
}
