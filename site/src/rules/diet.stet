// Whether what's in a dish suits what a person eats.
import text_search
import ./entry { foods_called, is_looked_for }
import ./food { Diet, Food, rules_out }
import ./pantry { has_by_another_name, identify, known_name }

// `foods` is none until the pantry or the host has said what the ingredient contains. `ticked` has
// the kinds that the host gave it under any name, which outlast a correction to an unknown one.
pub data Ingredient { name: Text, foods: List<Food>? = none, ticked: List<Food> = [] }

// `is_complete` is the cook's word that nothing has been left off the list.
pub data Recipe { ingredients: List<Ingredient> = [], is_complete: Bool = false }

// `words` are the things to avoid that were typed, such as kiwi. Most are matched by name. `kept`
// has those that the page doesn't understand, but that the host has chosen to have looked for.
pub data Needs {
  diet: Diet = :omnivore,
  foods: List<Food> = [],
  words: List<Text> = [],
  kept: List<Text> = [],
}

// No dish is made of nothing, so an empty list isn't believed even if it's called complete.
pub fn Recipe.is_listed(self) -> Bool {
  // A card's warning goes by this too.
  claim result
    == (@is_complete and @ingredients.size > 0 and not any it in @ingredients { it.foods is none })

  @is_complete and not @ingredients.is_empty() and @ingredients.all(it => it.foods is not none)
}

// The kinds of food that the dish is known to contain.
pub fn Recipe.foods(self) -> List<Food> {
  // A dish's card leaves out no kind that an ingredient has, and makes none up.
  claim every food: Food {
    result.has(food) == any it in @ingredients { it.foods is some(known) and known.has(food) }
  }

  Food.all.filter(food => @ingredients.any(it => it.contains(food)))
}

pub fn Recipe.unknown_names(self) -> List<Text> {
  @ingredients.filter(it => it.foods is none).map(it => it.name)
}

pub fn Ingredient.contains(self, food: Food) -> Bool { @foods is some(known) and known.has(food) }

pub fn Needs.is_restricted(self) -> Bool {
  @diet != :omnivore or not @foods.is_empty() or @words.any(word => is_looked_for(word))
}

pub fn Needs.avoids(self, food: Food) -> Bool {
  rules_out(@diet, food) or @foods.has(food) or (food is :pork | :beef and @foods.has(:meat))
}

pub fn Needs.objects_to(self, ingredient: Ingredient) -> Bool {
  // There's no objection without a reason.
  claim if result {
    (any food: Food { ingredient.contains(food) and @avoids(food) })
      or any word in @words { is_named_by(ingredient, word) }
  }

  (ingredient.foods is some(known) and known.any(food => @avoids(food)))
    or @words.any(word => refuses(word, ingredient))
}

pub fn suits(recipe: Recipe, needs: Needs) -> Bool {
  spec has_restriction = needs.diet != :omnivore
    or needs.foods.size > 0
    or (any word in needs.words { is_looked_for(word) })
  spec has_unlisted = not recipe.is_complete
    or recipe.ingredients.size == 0
    or (any ingredient in recipe.ingredients { ingredient.foods is none })

  // A dish with unlisted ingredients never suits someone with a restriction.
  claim if has_restriction and has_unlisted { not result }

  // Nor does one with an ingredient that they named. This doesn't rely on `objects_to`.
  claim if result { is_free_of_names(recipe, needs) }

  // Nothing is refused without a reason.
  claim if not has_restriction { result }
  claim if not has_unlisted {
    result == every ingredient in recipe.ingredients { not needs.objects_to(ingredient) }
  }

  not needs.is_restricted()
    or (recipe.is_listed() and not recipe.ingredients.any(it => needs.objects_to(it)))
}

// The harm that must never happen, written without the helpers that `suits` calls.
pub proof fn nobody_is_offered_what_they_avoid(recipe: Recipe, needs: Needs, food: Food) {
  require suits(recipe, needs)
  require any it in recipe.ingredients { it.foods is some(known) and known.has(food) }
  claim not needs.foods.has(food)
  claim if food is :meat | :pork | :beef { needs.diet == :omnivore and not needs.foods.has(:meat) }
  claim if food is :rennet { needs.diet == :omnivore }
  claim if food is :fish | :shellfish { needs.diet is :omnivore | :pescatarian }
  claim if food is :dairy | :egg | :honey { needs.diet != :vegan }
}

// No ingredient is one that's avoided by name, such as kiwi.
pub spec fn is_free_of_names(recipe: Recipe, needs: Needs) -> Bool {
  every word in needs.words {
    every ingredient in recipe.ingredients {
      not is_named_by(ingredient, word) and (ingredient.name != word or not is_looked_for(word))
    }
  }
}

// This is opaque since the proofs about plates only pass it along, and get lost if they look
// inside.
spec fn is_named_by(ingredient: Ingredient, word: Str) -> Bool {
  opaque

  is_looked_for(word) and is_found_in(ingredient.name, word) and not is_let_off(ingredient, word)
}

// The word stands for kinds that neither the pantry nor the dish gives this known ingredient, and
// isn't a whole word of its name.
spec fn is_let_off(ingredient: Ingredient, word: Str) -> Bool {
  listed = plain(ingredient.name)
  known_name(listed) is some(known)
    and foods_called(word) is some(kinds)
    and kinds.size > 0
    and (every food in kinds {
      not identify(ingredient.name).contains(food) and not ingredient.contains(food)
    })
    and every form in spellings(word) { not has_whole(listed, form) and not has_whole(known, form) }
}

// The word's letters are in the name, or in what the pantry calls it. These spec functions check
// `mentions`, `plain` and `spellings`, so they repeat that code on purpose.
pub spec fn is_found_in(name: Str, word: Str) -> Bool {
  has_a_form_of(letters_of(name), letters_of(word))
    or has_a_rarer_form_of(letters_of(name), letters_of(word))
    or (known_name(plain(name)) is some(known) and has_a_form_of(known, letters_of(word)))
    or any spelling in spellings(word) { has_by_another_name(plain(name), spelling) }
}

spec fn letters_of(name: Str) -> [u8] {
  text_search.fold(name).replace("-", " ").word_list().join(" ")
}

// This is opaque so that the proof of `mentions` needn't go through its cases.
spec fn has_a_form_of(name: [u8], word: [u8]) -> Bool {
  opaque

  name.contains(word)
    or has_respelled(name, word, "s", "")
    or has_respelled(name, word, "oes", "o")
    or has_respelled(name, word, "hes", "h")
    or has_respelled(name, word, "ies", "y")
    or has_respelled(name, word, "ies", "i")
    or has_respelled(name, word, "y", "ies")
    or has_respelled(name, word, "ves", "f")
}

spec fn has_respelled(name: [u8], word: [u8], ending: [u8], other: [u8]) -> Bool {
  word.size >= ending.size + 2
    and word.ends_with(ending)
    and name.contains(word[..word.size - ending.size] + other)
}

spec fn has_a_rarer_form_of(name: [u8], word: [u8]) -> Bool {
  has_with_ending(name, word, "ses", "s")
    or has_with_ending(name, word, "xes", "x")
    or has_with_ending(name, word, "zes", "z")
    or has_with_ending(name, word, "f", "ves")
    or has_with_ending(name, word, "fe", "ves")
    or has_with_ending(name, word, "ves", "fe")
}

spec fn has_with_ending(name: [u8], word: [u8], ending: [u8], other: [u8]) -> Bool {
  word.size > ending.size
    and word.ends_with(ending)
    and name.contains(word[..word.size - ending.size] + other)
}

// A word finds its regular plural, and a plural its singular, anywhere in a name.
pub proof fn either_number_is_found(name: Str, word: Str, form: [u8]) {
  require letters_of(name).contains(form)
  require is_plural_of(form, letters_of(word)) or is_plural_of(letters_of(word), form)
  claim is_found_in(name, word)

  if is_plural_of(form, letters_of(word)) {
    endings_cover_plurals(letters_of(name), letters_of(word), form)
  } else {
    endings_cover_plurals(letters_of(name), form, letters_of(word))
  }
}

proof fn endings_cover_plurals(name: [u8], one: [u8], many: [u8]) {
  require is_plural_of(many, one)
  claim if name.contains(many) { has_a_form_of(name, one) or has_a_rarer_form_of(name, one) }
  claim if name.contains(one) { has_a_form_of(name, many) or has_a_rarer_form_of(name, many) }
}

// This is English's rule, and owes nothing to the endings that the code tries.
spec fn is_plural_of(many: [u8], one: [u8]) -> Bool {
  takes_es = one.ends_with("s")
    or one.ends_with("x")
    or one.ends_with("z")
    or one.ends_with("ch")
    or one.ends_with("sh")
    or one.ends_with("o")
  one.size >= 3
    and (many == one + "s"
      or (takes_es and many == one + "es")
      or (one.ends_with("y") and many == one[..one.size - 1] + "ies")
      or (one.ends_with("f") and many == one[..one.size - 1] + "ves")
      or (one.ends_with("fe") and many == one[..one.size - 2] + "ves"))
}

fn refuses(word: Str, ingredient: Ingredient) -> Bool {
  claim result == is_named_by(ingredient, word)

  // The very thing that was named is never let off.
  claim if is_looked_for(word) and ingredient.name == word { result }

  proof unfold is_named_by(ingredient, word)
  is_looked_for(word) and mentions(ingredient.name, word) and not is_lookalike(ingredient, word)
}

// Eggplant only looks like "egg". Eggnog doesn't count, since the pantry can't vouch for it.
fn is_lookalike(ingredient: Ingredient, word: Str) -> Bool {
  claim result == is_let_off(ingredient, word)

  listed = plain(ingredient.name)
  known = known_name(listed) else return false
  (kinds, typical) = (foods_called(word) else [], identify(ingredient.name))
  not kinds.is_empty()
    and not kinds.any(food => typical.contains(food) or ingredient.contains(food))
    and not spellings(word).any(form => has_whole(listed, form) or has_whole(known, form))
}

// A name that the pantry knows has only single spaces between its words, once it's made plain.
fn has_whole(name: Str, phrase: Str) -> Bool {
  claim if name == phrase { result }

  " {name} ".contains(" {phrase} ")
}

// This errs toward a match: "strawberries" finds "strawberry jam", and "apple" finds "pineapple".
fn mentions(name: Str, word: Str) -> Bool {
  claim result == is_found_in(name, word)
  claim if name == word { result }

  listed = plain(name)
  known = known_name(listed)
  forms = spellings(word)
  if has_rarer_form(listed, forms[0]) { return true }
  if forms.any(form => has_by_another_name(listed, form)) { return true }
  forms.any(form => listed.contains(form) or (known is some(it) and it.contains(form)))
}

// These finish the regular plurals. They're only looked for, and don't make a name a known one.
const rarer_endings: List<(Text, Text)> = [
  ("ses", "s"), ("xes", "x"), ("zes", "z"), ("f", "ves"), ("fe", "ves"), ("ves", "fe"),
]

fn has_rarer_form(name: Str, word: Str) -> Bool {
  claim result == has_a_rarer_form_of(name, word)

  rarer_endings.any(((ending, other)) => {
    word.strip_suffix(ending) is some(stem) and stem.size > 0 and name.contains("{stem}{other}")
  })
}

// A name without its capitals, accents, hyphens or spare spaces.
pub fn plain(name: Str) -> Text {
  claim result == letters_of(name)

  text_search.fold(name).replace("-", " ").words().list().join(" ")
}

const endings: List<(Text, Text)> = [
  ("s", ""), ("oes", "o"), ("hes", "h"), ("ies", "y"), ("ies", "i"), ("y", "ies"), ("ves", "f"),
]

// A word in its plain form, and then what its singular or plural might be.
pub fn spellings(word: Str) -> List<Text> {
  claim result.size > 0 and result[0] == plain(word)
  claim every name: Text {
    (any form in result { name.contains(form) }) == has_a_form_of(name, letters_of(word))
  }

  typed = plain(word)
  var found: List<Text> = [typed]
  for (ending, other) in endings {
    if typed.strip_suffix(ending) is some(stem) and stem.size >= 2 { found.push("{stem}{other}") }
  }

  prove every name: Text {
    (any form in found { name.contains(form) }) == has_a_form_of(name, letters_of(word))
  } by {
    unfold has_a_form_of(name, letters_of(word))
  }

  found
}

pub fn is_same_name(a: Str, b: Str) -> Bool {
  spellings(a).has(plain(b)) or spellings(b).has(plain(a))
}

// The strictest diet that a dish suits. For an unlisted dish, that's the omnivore's.
pub fn Recipe.strictest_diet(self) -> Diet {
  claim suits(self, Needs { diet: result })

  // The cook is asked to keep to this, so it's no looser than any eater's diet.
  claim every diet: Diet {
    if suits(self, Needs { diet }) { Int(diet) <= Int(result) }
  }

  Diet.all.last_where(diet => suits(self, Needs { diet })) else :omnivore
}
