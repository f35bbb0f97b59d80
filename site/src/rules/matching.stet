// Whether a word that a guest avoids, such as kiwi, is found in an ingredient's name.
import ./entry { foods_called, is_looked_for }
import ./pantry { has_by_another_name, identify, known_name }
import ./recipe { Ingredient }
import ./spelling {
  endings_cover_plurals, forms_of, has_known_form, has_search_only_form, is_plural_of, letters_of,
  plain, spellings,
}

pub fn refuses(word: Str, ingredient: Ingredient) -> Bool {
  claim result == is_named_by(ingredient, word)

  // The very thing that was named is never let off.
  claim if is_looked_for(word) and ingredient.name == word { result }

  proof unfold is_named_by(ingredient, word)
  is_looked_for(word) and mentions(ingredient.name, word) and not is_lookalike(ingredient, word)
}

// This errs toward a match: "strawberries" finds "strawberry jam", and "apple" finds "pineapple".
fn mentions(name: Str, word: Str) -> Bool {
  claim result == is_found_in(name, word)
  claim if name == word { result }

  listed = plain(name)
  known = known_name(listed)
  forms = forms_of(word)

  // Only a form that makes a name known is also sought in what the pantry calls the ingredient.
  forms.any(form => listed.contains(form.text))
    or (known is some(it) and forms.any(form => form.makes_known and it.contains(form.text)))
    or forms.any(form => form.makes_known and has_by_another_name(listed, form.text))
}

// Eggplant only looks like "egg". Eggnog doesn't count, since the pantry can't vouch for it.
fn is_lookalike(ingredient: Ingredient, word: Str) -> Bool {
  claim result == is_let_off(ingredient, word)
  claim if ingredient.name == word { not result }

  listed = plain(ingredient.name)
  known = known_name(listed) else return false
  (kinds, typical) = (foods_called(word) else [], identify(ingredient.name))
  not kinds.is_empty()
    and not kinds.any(food => typical.contains(food) or ingredient.contains(food))
    and not spellings(word).any(form => has_whole(listed, form) or has_whole(known, form))
}

// A name that the pantry knows has only single spaces between its words, once it's made plain.
fn has_whole(name: Str, phrase: Str) -> Bool {
  claim if name == phrase { result }

  " {name} ".contains(" {phrase} ")
}

// This is opaque since the proofs about plates only pass it along, and get lost if they look
// inside.
pub spec fn is_named_by(ingredient: Ingredient, word: Str) -> Bool {
  opaque

  is_looked_for(word) and is_found_in(ingredient.name, word) and not is_let_off(ingredient, word)
}

// The word stands for kinds that neither the pantry nor the dish gives this known ingredient, and
// isn't a whole word of its name.
spec fn is_let_off(ingredient: Ingredient, word: Str) -> Bool {
  listed = plain(ingredient.name)
  known_name(listed) is some(known)
    and foods_called(word) is some(kinds)
    and kinds.size > 0
    and (every food in kinds {
      not identify(ingredient.name).contains(food) and not ingredient.contains(food)
    })
    and every form in spellings(word) { not has_whole(listed, form) and not has_whole(known, form) }
}

// The word's letters are in the name, or in what the pantry calls it. This checks `mentions`, so it
// repeats that code on purpose.
spec fn is_found_in(name: Str, word: Str) -> Bool {
  has_known_form(letters_of(name), letters_of(word))
    or has_search_only_form(letters_of(name), letters_of(word))
    or (known_name(plain(name)) is some(known) and has_known_form(known, letters_of(word)))
    or any form in forms_of(word) {
      form.makes_known and has_by_another_name(plain(name), form.text)
    }
}

// A word finds its regular plural, and a plural its singular, anywhere in a name.
pub proof fn either_number_is_found(name: Str, word: Str, form: [u8]) {
  require letters_of(name).contains(form)
  require is_plural_of(form, letters_of(word)) or is_plural_of(letters_of(word), form)
  claim is_found_in(name, word)

  if is_plural_of(form, letters_of(word)) {
    endings_cover_plurals(letters_of(name), letters_of(word), form)
  } else {
    endings_cover_plurals(letters_of(name), form, letters_of(word))
  }
}
