fn foods_in(name: Str) -> List<Food>? { identify(name).foods }

test "an ingredient is known however it's written" {
  expect foods_in(" Chopped  WALNUTS ") == some([:tree_nuts])
  expect foods_in("anchovies") == some([:fish])
  expect foods_in("Crème fraîche") == some([:dairy])
  expect foods_in("tomatoes") == some([])
  expect foods_in("bay leaves") == some([])
}

test "the pantry doesn't know an ingredient by just a part of its name" {
  expect foods_in("peanut butter") == some([:peanuts])
  expect foods_in(each("rice wine", "fried rice", "apple pie", "stock", "fresh", "")) is none
}

test "suggestions begin with what was typed" {
  expect suggestions("Butter") == ["butter", "buttermilk", "butternut squash", "peanut butter"]
  expect suggestions(" ").is_empty()
}

// What a typical product has in it, a kind at a time. Many of these aren't in the pantry yet, and
// are here so that they can't be put on the wrong shelf later.
fn sources_of(food: Food) -> List<Text> {
  listed(match food {
    :meat => """
      chicken, chicken breast, chicken thigh, chicken stock, turkey, duck, goose, lamb, mutton, goat,
      venison, rabbit, liver, pate, {(sources_of(:pork) + sources_of(:beef)).join(", ")}
      """
    :pork => """
      pork, bacon, ham, gammon, pancetta, prosciutto, guanciale, lard, chorizo, salami, pepperoni,
      sausage, gelatin, gelatine, marshmallow
      """
    :beef => "beef, steak, brisket, veal, oxtail, pastrami, suet, gelatin, gelatine, marshmallow"
    :rennet => """
      cheese, parmesan, pecorino, grana padano, gruyere, emmental, manchego, cheddar, brie, camembert,
      gorgonzola, blue cheese, goat cheese, feta, halloumi, mozzarella, ricotta, pesto
      """
    :fish => """
      fish, salmon, smoked salmon, tuna, cod, haddock, halibut, trout, mackerel, sardine, herring,
      anchovy, seafood, fish sauce, worcestershire sauce, caesar dressing, dashi, bonito, surimi
      """
    :shellfish => """
      shrimp, prawn, crab, lobster, crayfish, clam, mussel, oyster, scallop, squid, calamari, octopus,
      seafood, fish sauce, oyster sauce, shrimp paste
      """
    :dairy => """
      milk, buttermilk, condensed milk, cream, heavy cream, sour cream, creme fraiche, ice cream,
      butter, ghee, margarine, yogurt, yoghurt, greek yogurt, kefir, whey, casein, custard, paneer,
      mascarpone, cream cheese, vegetarian cheese, chocolate, chocolate chip, dark chocolate,
      milk chocolate, nutella, puff pastry, brioche, naan, {sources_of(:rennet).join(", ")}
      """
    :egg => """
      egg, egg white, egg yolk, meringue, mayonnaise, mayo, aioli, hollandaise, caesar dressing,
      custard, lemon curd, brioche, egg noodle, noodle, pasta, spaghetti, macaroni, lasagna sheet
      """
    :honey => "honey, mead, baklava"
    :gluten => """
      wheat, barley, rye, spelt, farro, freekeh, oat, oat milk, malt, malt vinegar, beer, flour,
      all purpose flour, semolina, couscous, bulgur, seitan, baking powder, bread, breadcrumb, panko,
      crouton, baguette, sourdough, pita, naan, brioche, puff pastry, filo, baklava, pasta, spaghetti,
      macaroni, orzo, lasagna sheet, gnocchi, noodle, egg noodle, udon, soy sauce, hoisin sauce, miso
      """
    :peanuts => "peanut, groundnut, peanut butter, peanut oil, arachis oil, satay, nut, mixed nut"
    :tree_nuts => """
      almond, brazil nut, cashew, hazelnut, macadamia, pecan, pine nut, pistachio, walnut, nut,
      mixed nut, almond flour, almond milk, marzipan, frangipane, praline, nutella, pesto, baklava
      """
    :soy => """
      soya, soybean, edamame, tofu, tempeh, natto, seitan, miso, soy milk, soy sauce, tamari,
      hoisin sauce, margarine, chocolate, chocolate chip, dark chocolate, milk chocolate, nutella
      """
    :sesame => "sesame, sesame seed, sesame oil, tahini, hummus, baba ganoush, halva, za'atar"
    :mustard => "mustard, mustard seed, dijon, piccalilli, mayonnaise, mayo"
    :celery => "celery, celeriac, celery salt, mirepoix"
    :alliums => """
      onion, red onion, spring onion, scallion, shallot, leek, chive, garlic, garlic powder, aioli,
      hummus, pesto, mirepoix
      """
    :mushrooms => "mushroom, porcini, portobello, shiitake, chanterelle, morel, oyster mushroom"
    :alcohol => """
      wine, red wine, white wine, sherry, marsala, sake, mirin, beer, mead, brandy, rum, vodka, whisky,
      vanilla extract
      """
  })
}

fn listed(names: Str) -> List<Text> { names.split(',').list().map(name => "{name.trim()}") }

test "no source of a kind of food is taken to be free of it" {
  for food in Food.all {
    forms = sources_of(food).flat_map(name => [name, "{name}s", "Fresh {name}"])
    expect forms.filter(name => foods_in(name) is some(known) and not known.has(food)) == []
  }
}

test "nothing is said to have a kind of food unless it's a source of it" {
  for food in Food.all {
    shelved = known_names().filter(name => identify(name).contains(food))
    sources = sources_of(food)
    expect not shelved.is_empty()
    expect shelved.filter(name => not sources.has(name)) == []
  }
}

test "a pantry name has the kinds of food that its words have, apart from a few that mislead" {
  misleading = known_names().filter(name => {
    name.words()
      .any(word => (foods_in(word) else []).any(food => not identify(name).contains(food)))
  })

  // Cream cheese is set with acid, and not with rennet.
  expect misleading.sorted() == listed("""
    almond flour, almond milk, brazil nut, coconut cream, coconut milk, cream cheese, goat cheese,
    oat milk, peanut butter, pine nut, rice flour, rice noodle, soy milk, vegetarian cheese
    """)
}

test "every name is found on its own shelf, in the singular and the plural" {
  for one in shelves {
    for name in listed(one.names) {
      expect (name, foods_in(name), foods_in("{name}s")) == (name, some(one.foods), some(one.foods))
    }
  }
}

test "the host is asked about what differs from jar to jar, or gains something in the cooking" {
  names = listed("""
    stock, vegetable stock, bouillon, gravy, curry paste, curry powder, vegetable oil, dressing,
    tortilla, granola, kimchi, fried onion, roasted potato, mashed potato, creamed spinach, breaded cod,
    battered fish, buttered corn, glazed carrot, stuffed olive, marinated tofu, pickled beet
    """)

  expect names.filter(name => foods_in(name) is not none) == []
}
