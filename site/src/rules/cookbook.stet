// Dishes to suggest for an ask. Each course goes from crowd-pleasers to what nearly anyone can eat.
import ./pantry { recipe_of }
import ./party { Course }
import ./recipe { Recipe }

pub data Idea { course: Course, name: Text, recipe: Recipe }

fn idea(course: Course, name: Str, ingredients: Str) -> Idea {
  Idea { course, name, recipe: recipe_of(ingredients) }
}

pub const cookbook: List<Idea> = [
  idea(:starter, "Caprese skewers", "cherry tomatoes, mozzarella, basil, olive oil"),
  idea(:starter, "Tzatziki and pita", "yogurt, cucumber, garlic, dill, pita"),
  idea(:starter, "Hummus and carrots", "chickpeas, tahini, garlic, lemon, carrots"),
  idea(:starter, "Guacamole", "avocados, lime, red onion, cilantro, corn tortillas"),
  idea(:starter, "Carrot and ginger soup", "carrots, ginger, olive oil, water, salt"),
  idea(:starter, "Melon with mint", "melon, mint, lime"),
  idea(:main, "Lemon roast chicken", "chicken thighs, lemon, garlic, thyme, olive oil"),
  idea(:main, "Spinach frittata", "eggs, spinach, potatoes, onion, butter"),
  idea(:main, "Chana masala", "chickpeas, tomatoes, onion, ginger, cumin, sunflower oil"),
  idea(:main, "Sesame tofu noodles", "tofu, rice noodles, broccoli, soy sauce, sesame oil"),
  idea(:main, "Stuffed peppers", "bell peppers, quinoa, black beans, tomatoes, olive oil"),
  idea(:main, "Squash and lentil bake", "butternut squash, lentils, sage, olive oil, salt"),
  idea(:side, "Garlic bread", "baguette, butter, garlic, parsley"),
  idea(:side, "Coleslaw", "cabbage, carrots, mayonnaise, cider vinegar"),
  idea(:side, "Tabbouleh", "bulgur, parsley, tomatoes, lemon, olive oil"),
  idea(:side, "Green beans with almonds", "green beans, almonds, lemon, olive oil"),
  idea(:side, "Maple roast carrots", "carrots, maple syrup, thyme, olive oil"),
  idea(:side, "Saffron rice", "basmati rice, saffron, water, salt"),
  idea(:dessert, "Apple crumble", "apples, flour, butter, brown sugar, cinnamon"),
  idea(:dessert, "Almond and orange cake", "almond flour, oranges, eggs, sugar"),
  idea(:dessert, "Rice pudding", "rice, milk, sugar, cardamom"),
  idea(:dessert, "Mango sticky rice", "sticky rice, mango, coconut milk, sugar"),
  idea(:dessert, "Baked apples", "apples, raisins, maple syrup, cinnamon"),
  idea(:dessert, "Raspberry sorbet", "raspberries, sugar, water"),
]

expect cookbook.all(it => it.recipe.is_listed())
