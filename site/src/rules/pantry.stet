// What common ingredients contain. Only a whole name is recognized, since a part of one misleads:
// "peanut butter" has no dairy, and "rice wine" isn't just rice. Things that differ a lot from jar
// to jar, such as stock and curry paste, are left out, so that the host is asked.
import ./food { Food }
import ./recipe { Ingredient, Recipe }
import ./spelling { plain, spellings }

data Shelf { foods: List<Food>, names: Text }

fn shelf(foods: List<Food>, names: Str) -> Shelf { Shelf { foods, names } }

const shelves: List<Shelf> = [
  shelf([], """
    artichoke, arugula, asparagus, aubergine, avocado, beet, bell pepper, bok choy, broccoli,
    brussels sprout, butternut squash, cabbage, carrot, cauliflower, chard, cherry tomato, chili,
    corn, courgette, cucumber, eggplant, fennel, green bean, jalapeno, kale, lettuce, okra, olive,
    parsnip, pea, plantain, potato, pumpkin, radish, red cabbage, red pepper, romaine, spinach,
    squash, sweet potato, tomato, tomato paste, turnip, watercress, zucchini
    """),
  shelf([], """
    apple, apricot, banana, blackberry, blueberry, cherry, cranberry, date, fig, grape, grapefruit,
    kiwi, lemon, lemon juice, lime, lime juice, mango, melon, orange, orange juice, peach, pear,
    pineapple, plum, pomegranate, raisin, raspberry, rhubarb, strawberry, watermelon
    """),
  shelf([], """
    basmati rice, black bean, brown rice, buckwheat, chickpea, corn tortilla, cornmeal, cornstarch,
    kidney bean, lentil, pinto bean, polenta, quinoa, red lentil, rice, rice flour, rice noodle,
    sticky rice, white bean
    """),
  shelf([], """
    basil, bay leaf, black pepper, caper, cardamom, cayenne, chili flake, cilantro, cinnamon, clove,
    coriander, cumin, dill, ginger, mint, nutmeg, oregano, paprika, parsley, pepper, rosemary,
    saffron, sage, salt, sea salt, smoked paprika, sumac, thyme, turmeric, vanilla bean
    """),
  shelf([], """
    baking soda, brown sugar, canola oil, cider vinegar, cocoa, coconut, coconut cream, coconut milk,
    coconut oil, coffee, maple syrup, olive oil, pumpkin seed, rice vinegar, sugar, sunflower oil,
    sunflower seed, water, yeast
    """),
  shelf([:meat], "chicken, chicken breast, chicken thigh, duck, goat, lamb, turkey, venison"),
  shelf([:meat, :pork], "bacon, ham, lard, pancetta, pork, prosciutto"),
  shelf([:meat, :beef], "beef, brisket, steak, veal"),
  shelf([:meat, :pork, :beef], "gelatin, gelatine, marshmallow"),
  shelf(
    [:fish],
    "anchovy, cod, fish, haddock, mackerel, salmon, sardine, smoked salmon, trout, tuna",
  ),
  shelf([:fish, :shellfish], "fish sauce, seafood"),
  shelf([:shellfish], "clam, crab, lobster, mussel, oyster, prawn, scallop, shrimp, squid"),
  shelf([:dairy], """
    butter, buttermilk, condensed milk, cream, cream cheese, creme fraiche, ghee, greek yogurt,
    heavy cream, mascarpone, milk, paneer, sour cream, yoghurt, yogurt, vegetarian cheese
    """),
  shelf([:dairy, :rennet], """
    blue cheese, brie, cheddar, cheese, feta, goat cheese, gorgonzola, gruyere, halloumi, mozzarella,
    parmesan, pecorino, ricotta
    """),
  shelf([:dairy, :soy], "chocolate, chocolate chip, dark chocolate, margarine, milk chocolate"),
  shelf([:egg], "egg, egg white, egg yolk, meringue"),
  shelf([:egg, :mustard], "mayo, mayonnaise"),
  shelf([:honey], "honey"),
  shelf([:gluten], """
    all purpose flour, baguette, baking powder, barley, bulgur, couscous, farro, flour, oat, oat milk,
    orzo, pita, rye, semolina, sourdough, spelt, wheat
    """),
  shelf([:gluten, :egg], "egg noodle, lasagna sheet, macaroni, noodle, pasta, spaghetti"),
  shelf([:gluten, :dairy], "puff pastry"),
  shelf([:gluten, :soy], "miso, seitan, soy sauce"),
  shelf([:soy], "edamame, soy milk, soya, soybean, tempeh, tofu"),
  shelf([:peanuts], "groundnut, peanut, peanut butter, peanut oil"),
  shelf([:tree_nuts], """
    almond, almond flour, almond milk, brazil nut, cashew, hazelnut, macadamia, pecan, pine nut,
    pistachio, walnut
    """),
  shelf([:peanuts, :tree_nuts], "mixed nut, nut"),
  shelf([:sesame], "sesame, sesame oil, sesame seed, tahini"),
  shelf([:sesame, :alliums], "hummus"),
  shelf([:mustard], "mustard, mustard seed"),
  shelf([:celery], "celeriac, celery"),
  shelf(
    [:alliums],
    "chive, garlic, garlic powder, leek, onion, red onion, scallion, shallot, spring onion",
  ),
  shelf([:mushrooms], "mushroom, porcini, portobello, shiitake"),
  shelf([:alcohol], "brandy, mirin, red wine, rum, sherry, vanilla extract, white wine, wine"),
  shelf([:gluten, :alcohol], "beer"),
]

const contents = index_shelves()

fn index_shelves() -> Map<Text, List<Food>> {
  var index = Map<Text, List<Food>>()
  for one in shelves {
    for name in one.names.split(',') {
      if index.has(name.trim()) { panic("an ingredient is on two shelves") }
      index[name.trim()] = one.foods
    }
  }

  index
}

pub fn known_names() -> List<Text> { contents.keys() }

// These change nothing about what an ingredient contains, unlike "fried" or "roasted".
const harmless_words: List<Text> = [
  "chopped", "diced", "dried", "fresh", "frozen", "grated", "ground", "large", "minced", "organic",
  "raw", "ripe", "sliced", "small", "unsalted",
]

// What the host said about another dish isn't reused, since one cook's stock isn't another's.
pub fn identify(name: Str) -> Ingredient {
  Ingredient { name, foods: foods_named(bare(plain(name))) }
}

// What's in the ingredient that has just this name, in the singular or the plural.
pub fn foods_named(name: Str) -> List<Food>? { contents.get(try as_shelved(name)) }

// The pantry's own name for a plain one, such as "bay leaf" for "dried bay leaves".
pub fn known_name(name: Str) -> Text? { as_shelved(bare(name)) }

const synonyms: List<List<Text>> = [
  ["arugula", "rocket"],
  ["aubergine", "eggplant"],
  ["bell pepper", "red pepper", "capsicum"],
  ["chickpea", "chick pea", "garbanzo"],
  ["chili", "chilli", "chile"],
  ["cilantro", "coriander"],
  ["cornmeal", "polenta"],
  ["courgette", "zucchini"],
  ["gelatin", "gelatine"],
  ["groundnut", "peanut"],
  ["mayo", "mayonnaise"],
  ["prawn", "shrimp"],
  ["scallion", "spring onion", "green onion"],
  ["soya", "soybean"],
  ["yoghurt", "yogurt"],
]

// Whether an ingredient with this plain name may have that food in it, under another name.
pub fn has_by_another_name(listed: Str, food: Str) -> Bool {
  synonyms.any(names => names.has(food) and names.any(name => listed.contains(name)))
    or (food.ends_with(" pepper") and known_name(listed) == "pepper")
}

fn as_shelved(name: Str) -> Text? {
  if contents.has(name) { return name }
  spellings(name).first_where(spelling => contents.has(spelling))
}

fn bare(name: Str) -> Text {
  name.words().list().filter(word => not harmless_words.has(word)).join(" ")
}

// Names to offer for what has been typed so far, with the closest first.
pub fn suggestions(typed: Str) -> List<Text> {
  wanted = plain(typed)
  if wanted.is_empty() { return [] }
  var names = known_names().filter(name => name.contains(wanted))
  names.sort_by(name => (not name.starts_with(wanted), name.size))
  names.truncate(6)
  names
}

// A complete recipe, from a list of ingredients with commas between them.
pub fn recipe_of(names: Str) -> Recipe {
  Recipe {
    ingredients: names.split(',').list().map(name => identify(name.trim())),
    is_complete: true,
  }
}
