// Phrases that the page and its messages share.
import ./asks { Ask }
import ./diet { Needs }
import ./entry { is_looked_for }
import ./food { Food, rules_out }
import ./older_sheets { is_whole_entry_for_nuts }
import ./party { Course, Dish, Guest, Limit, Party }
import ./recipe { Recipe }
import ./spelling { is_same_name, plain }

// Gives "a", "a and b" or "a, b and c".
pub fn series(items: [Text], last_word: Str = "and") -> Text {
  last = items.last() else return ""
  if items.size == 1 { return last }
  "{items[..items.size - 1].join(", ")} {last_word} {last}"
}

pub fn quoted(words: [Text]) -> Text { series(words.map(word => "“{word}”")) }

// A long list of names is cut short.
pub fn names(guests: [Guest]) -> Text {
  all = guests.map(guest => guest.name)
  if all.size <= 5 { series(all) } else { series(all[..4] + ["{all.size - 4} others"]) }
}

// Two cooks may both bring "Brownies", and only one batch may be safe for a guest.
pub fn dish_label(party: Party, dish: Dish) -> Text {
  name = plain(dish.name)
  namesakes = party.dishes.filter(other => plain(other.name) == name)
  if namesakes.size < 2 { return dish.name }
  cook = party.cook_of(dish)?.name else "the host"
  batches = namesakes.filter(other => other.cook == dish.cook)
  if batches.size > 1 and batches.find_where(other => other.id == dish.id) is some(position) {
    "{dish.name} (no. {position + 1} from {cook})"
  } else {
    "{dish.name} (from {cook})"
  }
}

// What's avoided on top of the diet. A word that has ticked its own kind isn't said twice.
pub fn exclusions(needs: Needs) -> List<Text> {
  // A cook isn't left in the dark about anything.
  claim every food in needs.foods {
    rules_out(needs.diet, food) or any said in result { said == food.label }
  }

  claim every word in needs.words {
    not is_looked_for(word)
      or (needs.foods.has(:peanuts) and needs.foods.has(:tree_nuts) and is_just_nuts(word))
      or any said in result { said == word or is_same_name(word, said) }
  }

  kinds = food_labels(needs.foods.filter(food => not rules_out(needs.diet, food)))
  others = needs.words.filter(word => not kinds.any(kind => is_same_name(word, kind)))
  has_both_nuts = needs.foods.has(:peanuts) and needs.foods.has(:tree_nuts)
  kinds + others.filter(word => is_looked_for(word) and not (has_both_nuts and is_just_nuts(word)))
}

fn is_just_nuts(word: Str) -> Bool { word is "nut" | "nuts" or is_whole_entry_for_nuts(word) }

pub fn describe_needs(needs: Needs) -> Text {
  extras = series(exclusions(needs), last_word: "or")
  match (needs.diet, extras.is_empty()) {
    (:omnivore, true) => "Eats anything"
    (:omnivore, false) => "No {extras}"
    (diet, true) => diet.label
    (diet, false) => "{diet.label}, no {extras}"
  }
}

// Someone's servings on the menu, against their limit.
pub fn describe_cooking(servings: Int, limit: Limit?) -> Text {
  amount = servings.with_noun("serving", "servings")
  match limit {
    none => "{amount}, no limit"
    some(0) => if servings == 0 { "Not cooking" } else { "Not cooking, but down for {amount}" }
    some(most) => "{amount}, {if servings > most { "over the " } else { "" }}limit of {most}"
  }
}

pub fn food_labels(foods: [Food]) -> List<Text> { foods.map(food => "{food.label}") }

pub fn ingredient_list(recipe: Recipe) -> Text { recipe.ingredients.map(it => it.name).join(", ") }

// Why a recipe doesn't count as listed.
pub fn describe_doubt(recipe: Recipe) -> Text {
  if recipe.ingredients.is_empty() { return "Ingredients not listed" }
  if not recipe.is_complete { return "Ingredients only partly listed" }
  "Not known what's in the {series(recipe.unknown_names())}"
}

// Gives, for example, "vegan main without gluten".
pub fn describe_dish(course: Course, needs: Needs) -> Text {
  kind = if needs.diet == :omnivore { "{course.noun}" } else { "{needs.diet.name} {course.noun}" }
  extras = series(exclusions(needs), last_word: "or")
  if extras.is_empty() { kind } else { "{kind} without {extras}" }
}

// Gives, for example, "vegan main without gluten for 10".
pub fn describe_ask(ask: Ask) -> Text {
  "{describe_dish(ask.course, ask.needs)} for {ask.servings()}"
}
