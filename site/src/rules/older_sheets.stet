// The shapes that earlier versions of the page saved, in the browser or to a file, and what happens
// to each. A sheet has no version number, and may have several of them.
//
// 1. It lacks a field, which gets its default as the sheet is read (party.stet, diet.stet). So
//    there are no limits or kept names, the largest dish is 10, and every dish is agreed.
// 2. It has no smallest dish. That's read as 1, though a new sheet has 4, so that its requests
//    don't change. A copy of the example still counts as the example (`is_copy_of_example`).
// 3. A guest's entry is saved whole, as one word, such as "severe kiwi" or "nuts!". The known names
//    in it are added as the sheet is read (`brought_up_to_date`). The entry itself mostly stays
//    until that guest is saved again, so the form and the notices read it afresh (`taken_apart`),
//    and so does the wording of what they avoid (`is_whole_entry_for_nuts`).
// 4. An ingredient has no record of what the host ticked. It's left so until its name is corrected,
//    and then the pantry tells which kinds were theirs (`unrecorded_ticks`).
// 5. An ingredient has kinds that it wouldn't be given today, such as a sausage with only meat.
//    Nothing is done about that, since it can't be told from the host's own answer.
import ./avoidance { has_names_in, with_words }
import ./diet { Needs, suits }
import ./entry { foods_called, is_looked_for, things_named }
import ./example { example_party }
import ./food { Food }
import ./pantry { identify }
import ./party { Guest, Party }
import ./recipe { Ingredient, Recipe }

pub fn is_copy_of_example(party: Party) -> Bool {
  var example = example_party()
  if party.smallest_dish == 1 { example.smallest_dish = 1 }
  party == example
}

// Adds the hidden names for every guest of a sheet that was saved earlier.
pub fn brought_up_to_date(saved: Party) -> Party {
  claim result.dishes == saved.dishes
  claim every guest in saved.guests { is_up_to_date_in(result, guest) }

  var party = copy saved
  for i, guest in saved.guests {
    invariant every earlier in 0..i { is_up_to_date_in(party, saved.guests[earlier]) }

    party.put_guest(Guest { ..guest, needs: without_spent_entries(with_hidden_names(guest.needs)) })
  }

  party
}

spec fn is_up_to_date_in(party: Party, older: Guest) -> Bool {
  any guest in party.guests {
    guest.id == older.id and has_names_in(older.needs.words, guest.needs.words)
  }
}

// An older sheet may have a whole entry as one word, such as "severe kiwi". This adds the known
// names inside it. The rest stays whole until the host is asked, since a piece such as "i" would be
// found in nearly any ingredient.
fn with_hidden_names(needs: Needs) -> Needs {
  // No restriction is lost.
  claim every recipe: Recipe {
    if suits(recipe, result) { suits(recipe, needs) }
  }

  // Each known name in an older entry is looked for.
  claim has_names_in(needs.words, result.words)

  var names = List<Text>(), meant = List<Food>()
  for i, word in needs.words {
    things = things_named(word)
    for j, name in things {
      invariant has_names_in(needs.words[..i], needs.words + names)
      invariant every thing in things[..j] {
        foods_called(thing) is none or needs.words.has(thing) or names.has(thing)
      }

      foods = foods_called(name) else continue
      if needs.words.has(name) or names.has(name) { continue }
      names.push(name)

      // A name with spaces around it did tick its kinds, so if they're unticked, the host meant it.
      if not word.words().list().has(name) { meant.append(foods) }
    }
  }

  foods = needs.foods + Food.all.filter(food => meant.has(food) and not needs.foods.has(food))
  Needs { ..needs, foods, words: needs.words + names }
}

// Once its name has been added, an older entry such as "vegan!" has nothing left to look for.
fn without_spent_entries(needs: Needs) -> Needs {
  claim result.diet == needs.diet and result.foods == needs.foods

  // No known name is dropped, and nor is an entry with anything in it that's looked for.
  claim every word in needs.words {
    result.words.has(word)
      or (foods_called(word) is none
        and if things_named(word) returns things {
          not any thing in things { is_looked_for(thing) }
        })
  }

  Needs { ..needs, words: needs.words.filter(word => not is_spent(word)) }
}

fn is_spent(entry: Str) -> Bool {
  if foods_called(entry) is not none { return false }
  things = things_named(entry)
  not things.is_empty() and not things.any(thing => is_looked_for(thing))
}

// The words as they would be if they were typed today. Only an older sheet's are any different.
pub fn taken_apart(needs: Needs) -> Needs { with_words(needs, needs.words) }

pub fn is_whole_entry_for_nuts(word: Str) -> Bool { things_named(word) is ["nut"] | ["nuts"] }

// The kinds that an ingredient has and the pantry doesn't give it, which only the host can have
// ticked.
pub fn unrecorded_ticks(ingredient: Ingredient) -> List<Food> {
  claim every food: Food { result.has(food) == is_unrecorded_tick(ingredient, food) }

  typical = identify(ingredient.name)
  Food.all.filter(food => ingredient.contains(food) and not typical.contains(food))
}

pub spec fn is_unrecorded_tick(ingredient: Ingredient, food: Food) -> Bool {
  ingredient.contains(food) and not identify(ingredient.name).contains(food)
}
