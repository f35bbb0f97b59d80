// Makes sense of what a host types as something to avoid. Taken as it stands, "nut allergy" would
// match no ingredient, and "milk" would let butter past.
import ./diet { Needs, suits }
import ./entry { foods_called, holds_name, is_looked_for, things_named }
import ./food { Food }
import ./party { Guest, Party }
import ./recipe { Recipe }

// Replaces the words to avoid. A new one ticks the kinds of food that it stands for, which the host
// can then untick. `entered` has what they've just typed, which ticks its kinds even if it's listed
// already.
pub fn with_words(needs: Needs, typed: [Text], entered: [Text] = []) -> Needs {
  // Typing never loosens the diet or unticks a kind, and is never the choice to keep a name.
  claim result.diet == needs.diet and every food in needs.foods { result.foods.has(food) }
  claim every word in result.kept { needs.kept.has(word) }

  // Each known name in an entry is looked for, and a new one ticks its kinds.
  claim every entry in typed {
    every name: Text {
      if holds_name(entry, name) and foods_called(name) is some(kinds) {
        result.words.has(name)
          and (needs.words.has(name) or every food in kinds { result.foods.has(food) })
      }
    }
  }

  // So does one that's entered again.
  claim every entry in entered {
    every name: Text {
      if holds_name(entry, name) and foods_called(name) is some(kinds) {
        every food in kinds { result.foods.has(food) }
      }
    }
  }

  // The other wording stays too, for the host to be asked about.
  claim has_all_of(typed, result.words)

  // What's entered has no say in anything but the kinds.
  claim result.words == things_in(typed)
  claim every word in needs.kept { result.kept.has(word) == result.words.has(word) }

  words = things_in(typed)
  new_words = words.filter(word => not needs.words.has(word))
  Needs {
    diet: needs.diet,
    foods: with_kinds_of(new_words + things_in(entered), needs.foods),
    kept: needs.kept.filter(word => words.has(word)),
    words,
  }
}

fn things_in(entries: [Text]) -> List<Text> {
  claim has_names_in(entries, result) and has_all_of(entries, result)

  var things = List<Text>()
  for i, entry in entries {
    named = things_named(entry)
    for j, thing in named {
      invariant has_names_in(entries[..i], things) and has_all_of(entries[..i], things)
      invariant every earlier in named[..j] { things.has(earlier) }

      if not things.has(thing) { things.push(thing) }
    }
  }

  things
}

fn with_kinds_of(words: [Text], ticked: [Food]) -> List<Food> {
  claim every food in ticked { result.has(food) }
  claim every word in words {
    if foods_called(word) is some(kinds) {
      every food in kinds { result.has(food) }
    }
  }

  var meant = List<Food>()
  for i, word in words {
    invariant every earlier in words[..i] {
      if foods_called(earlier) is some(kinds) {
        every food in kinds { meant.has(food) }
      }
    }

    meant.append(foods_meant_by(word))
  }

  Food.all.filter(food => meant.has(food) or ticked.has(food))
}

// Each word is a name that the page knows, or one that the host has chosen to keep.
pub spec fn is_settled(needs: Needs) -> Bool {
  every word in needs.words { foods_called(word) is not none or needs.kept.has(word) }
}

// The wording that the page doesn't understand, and that the host has yet to keep or remove.
pub fn unclear_words(needs: Needs) -> List<Text> {
  claim result.is_empty() == is_settled(needs)

  needs.words.filter(word => not needs.kept.has(word) and foods_called(word) is none)
}

// Adds the hidden names for every guest of a sheet that was saved earlier.
pub fn brought_up_to_date(saved: Party) -> Party {
  claim result.dishes == saved.dishes
  claim every guest in saved.guests { is_up_to_date_in(result, guest) }

  var party = copy saved
  for i, guest in saved.guests {
    invariant every earlier in 0..i { is_up_to_date_in(party, saved.guests[earlier]) }

    party.put_guest(Guest { ..guest, needs: without_spent_entries(with_hidden_names(guest.needs)) })
  }

  party
}

spec fn is_up_to_date_in(party: Party, older: Guest) -> Bool {
  any guest in party.guests {
    guest.id == older.id and has_names_in(older.needs.words, guest.needs.words)
  }
}

// An older sheet may have a whole entry as one word, such as "severe kiwi". This adds the known
// names inside it. The rest stays whole until the host is asked, since a piece such as "i" would be
// found in nearly any ingredient.
fn with_hidden_names(needs: Needs) -> Needs {
  // No restriction is lost.
  claim every recipe: Recipe {
    if suits(recipe, result) { suits(recipe, needs) }
  }

  // Each known name in an older entry is looked for.
  claim has_names_in(needs.words, result.words)

  var names = List<Text>(), meant = List<Food>()
  for i, word in needs.words {
    things = things_named(word)
    for j, name in things {
      invariant has_names_in(needs.words[..i], needs.words + names)
      invariant every thing in things[..j] {
        foods_called(thing) is none or needs.words.has(thing) or names.has(thing)
      }

      foods = foods_called(name) else continue
      if needs.words.has(name) or names.has(name) { continue }
      names.push(name)

      // A name with spaces around it did tick its kinds, so if they're unticked, the host meant it.
      if not word.words().list().has(name) { meant.append(foods) }
    }
  }

  foods = needs.foods + Food.all.filter(food => meant.has(food) and not needs.foods.has(food))
  Needs { ..needs, foods, words: needs.words + names }
}

// Once its name has been added, an older entry such as "vegan!" has nothing left to look for.
fn without_spent_entries(needs: Needs) -> Needs {
  claim result.diet == needs.diet and result.foods == needs.foods

  // No known name is dropped, and nor is an entry with anything in it that's looked for.
  claim every word in needs.words {
    result.words.has(word)
      or (foods_called(word) is none
        and if things_named(word) returns things {
          not any thing in things { is_looked_for(thing) }
        })
  }

  Needs { ..needs, words: needs.words.filter(word => not is_spent(word)) }
}

fn is_spent(entry: Str) -> Bool {
  if foods_called(entry) is not none { return false }
  things = things_named(entry)
  not things.is_empty() and not things.any(thing => is_looked_for(thing))
}

spec fn has_all_of(entries: [Text], words: [Text]) -> Bool {
  every entry in entries {
    if things_named(entry) returns things {
      every thing in things { words.has(thing) }
    }
  }
}

spec fn has_names_in(entries: [Text], words: [Text]) -> Bool {
  every entry in entries {
    every name: Text {
      if holds_name(entry, name) { words.has(name) }
    }
  }
}

// The words as they would be if they were typed today. Only an older sheet's are any different.
pub fn taken_apart(needs: Needs) -> Needs { with_words(needs, needs.words) }

fn foods_meant_by(thing: Str) -> List<Food> { foods_called(thing) else [] }
