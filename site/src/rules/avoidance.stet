// Makes sense of what a host types as something to avoid. Taken as it stands, "nut allergy" would
// match no ingredient, and "milk" would let butter past.
import ./diet { Needs }
import ./entry { foods_called, holds_name, things_named }
import ./food { Food }

// Replaces the words to avoid. A new one ticks the kinds of food that it stands for, which the host
// can then untick. `entered` has what they've just typed, which ticks its kinds even if it's listed
// already.
pub fn with_words(needs: Needs, typed: [Text], entered: [Text] = []) -> Needs {
  // Typing never loosens the diet or unticks a kind, and is never the choice to keep a name.
  claim result.diet == needs.diet and every food in needs.foods { result.foods.has(food) }
  claim every word in result.kept { needs.kept.has(word) }

  // Each known name in an entry is looked for, and a new one ticks its kinds.
  claim every entry in typed {
    every name: Text {
      if holds_name(entry, name) and foods_called(name) is some(kinds) {
        result.words.has(name)
          and (needs.words.has(name) or every food in kinds { result.foods.has(food) })
      }
    }
  }

  // So does one that's entered again.
  claim every entry in entered {
    every name: Text {
      if holds_name(entry, name) and foods_called(name) is some(kinds) {
        every food in kinds { result.foods.has(food) }
      }
    }
  }

  // The other wording stays too, for the host to be asked about.
  claim has_all_of(typed, result.words)

  // What's entered has no say in anything but the kinds.
  claim result.words == things_in(typed)
  claim every word in needs.kept { result.kept.has(word) == result.words.has(word) }

  words = things_in(typed)
  new_words = words.filter(word => not needs.words.has(word))
  Needs {
    diet: needs.diet,
    foods: with_kinds_of(new_words + things_in(entered), needs.foods),
    kept: needs.kept.filter(word => words.has(word)),
    words,
  }
}

fn things_in(entries: [Text]) -> List<Text> {
  claim has_names_in(entries, result) and has_all_of(entries, result)

  var things = List<Text>()
  for i, entry in entries {
    named = things_named(entry)
    for j, thing in named {
      invariant has_names_in(entries[..i], things) and has_all_of(entries[..i], things)
      invariant every earlier in named[..j] { things.has(earlier) }

      if not things.has(thing) { things.push(thing) }
    }
  }

  things
}

fn with_kinds_of(words: [Text], ticked: [Food]) -> List<Food> {
  claim every food in ticked { result.has(food) }
  claim every word in words {
    if foods_called(word) is some(kinds) {
      every food in kinds { result.has(food) }
    }
  }

  var meant = List<Food>()
  for i, word in words {
    invariant every earlier in words[..i] {
      if foods_called(earlier) is some(kinds) {
        every food in kinds { meant.has(food) }
      }
    }

    meant.append(foods_called(word) else [])
  }

  Food.all.filter(food => meant.has(food) or ticked.has(food))
}

// Each word is a name that the page knows, or one that the host has chosen to keep.
pub spec fn is_settled(needs: Needs) -> Bool {
  every word in needs.words { foods_called(word) is not none or needs.kept.has(word) }
}

// The wording that the page doesn't understand, and that the host has yet to keep or remove.
pub fn unclear_words(needs: Needs) -> List<Text> {
  claim result.is_empty() == is_settled(needs)

  needs.words.filter(word => not needs.kept.has(word) and foods_called(word) is none)
}

spec fn has_all_of(entries: [Text], words: [Text]) -> Bool {
  every entry in entries {
    if things_named(entry) returns things {
      every thing in things { words.has(thing) }
    }
  }
}

pub spec fn has_names_in(entries: [Text], words: [Text]) -> Bool {
  every entry in entries {
    every name: Text {
      if holds_name(entry, name) { words.has(name) }
    }
  }
}
