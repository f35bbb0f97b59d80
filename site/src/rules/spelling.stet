// The ways to write one name: with or without capitals and accents, and in the singular or plural.
import text_search

// A name without its capitals, accents, hyphens or spare spaces.
pub fn plain(name: Str) -> Text {
  claim result == letters_of(name)

  text_search.fold(name).replace("-", " ").words().list().join(" ")
}

// A word that ends in `from` may be the singular or plural of one that ends in `to`, if at least
// `shortest_stem` bytes come before that. Every such form is looked for in ingredients' names, but
// only some make a name a known one. So "tomatoes" is taken for the pantry's tomato, while
// "hummuses" finds hummus and is still asked about.
table Ending | from: Str | to: Str | shortest_stem: Size | makes_known: Bool {
  s_to_none  | "s"       | ""      | 2                   | true
  oes_to_o   | "oes"     | "o"     | 2                   | true
  hes_to_h   | "hes"     | "h"     | 2                   | true
  ies_to_y   | "ies"     | "y"     | 2                   | true
  ies_to_i   | "ies"     | "i"     | 2                   | true
  y_to_ies   | "y"       | "ies"   | 2                   | true
  ves_to_f   | "ves"     | "f"     | 2                   | true
  ses_to_s   | "ses"     | "s"     | 1                   | false
  xes_to_x   | "xes"     | "x"     | 1                   | false
  zes_to_z   | "zes"     | "z"     | 1                   | false
  f_to_ves   | "f"       | "ves"   | 1                   | false
  fe_to_ves  | "fe"      | "ves"   | 1                   | false
  ves_to_fe  | "ves"     | "fe"    | 1                   | false
}

// The pantry looks up a great many names, and is quicker for trying only these.
const known_endings = Ending.all.filter(ending => ending.makes_known)

pub data Form { text: Text, makes_known: Bool }

// A word in its plain form, and then what its singular or plural might be.
pub fn forms_of(word: Str) -> List<Form> {
  claim result.size > 0 and result[0].text == plain(word) and result[0].makes_known
  claim every name: Text {
    has_form_in(result, name, true) == has_known_form(name, letters_of(word))
      and has_form_in(result, name, false) == has_search_only_form(name, letters_of(word))
  }

  prove every name: Text {
    has_form_by(Ending.all, name, letters_of(word), true) == has_known_form(name, letters_of(word))
      and has_form_by(Ending.all, name, letters_of(word), false)
        == has_search_only_form(name, letters_of(word))
  } by {
    the_table_is_as_specified(name, letters_of(word))
  }

  forms_by(word, Ending.all)
}

// The forms of a word that the page takes for the very same name.
pub fn spellings(word: Str) -> List<Text> {
  claim result.size > 0 and result[0] == plain(word)
  claim every name: Text {
    (any form in result { name.contains(form) }) == has_known_form(name, letters_of(word))
  }

  prove every name: Text {
    has_form_by(known_endings, name, letters_of(word), true)
        == has_known_form(name, letters_of(word))
      and not has_form_by(known_endings, name, letters_of(word), false)
  } by {
    the_table_is_as_specified(name, letters_of(word))
  }

  forms_by(word, known_endings).map(form => form.text)
}

fn forms_by(word: Str, endings: [Ending]) -> List<Form> {
  claim result.size > 0 and result[0] == Form { text: plain(word), makes_known: true }
  claim every name: Text {
    every makes_known: Bool {
      has_form_in(result, name, makes_known)
        == has_form_by(endings, name, letters_of(word), makes_known)
    }
  }

  typed = plain(word)
  var found: List<Form> = [Form { text: typed, makes_known: true }]
  for i, ending in endings {
    invariant found.size > 0 and found[0] == Form { text: typed, makes_known: true }
    invariant every name: Text {
      every makes_known: Bool {
        has_form_in(found, name, makes_known) == has_form_by(endings[..i], name, typed, makes_known)
      }
    }

    if typed.strip_suffix(ending.from) is some(stem) and stem.size >= ending.shortest_stem {
      found.push(Form { text: "{stem}{ending.to}", makes_known: ending.makes_known })
    }
  }

  found
}

pub fn is_same_name(a: Str, b: Str) -> Bool {
  spellings(a).has(plain(b)) or spellings(b).has(plain(a))
}

spec fn has_form_in(forms: [Form], name: [u8], makes_known: Bool) -> Bool {
  any form in forms { form.makes_known == makes_known and name.contains(form.text) }
}

// What `forms_by` finds with these endings.
spec fn has_form_by(endings: [Ending], name: [u8], word: [u8], makes_known: Bool) -> Bool {
  (makes_known and name.contains(word)) or any it in endings {
    it.makes_known == makes_known and has_respelled(name, word, it.from, it.to, it.shortest_stem)
  }
}

proof fn the_table_is_as_specified(name: [u8], word: [u8]) {
  claim has_form_by(Ending.all, name, word, true) == has_known_form(name, word)
  claim has_form_by(Ending.all, name, word, false) == has_search_only_form(name, word)
  claim has_form_by(known_endings, name, word, true) == has_known_form(name, word)
  claim not has_form_by(known_endings, name, word, false)
}

// The spec functions from here on check `plain` and the table of endings, so they repeat those on
// purpose.
pub spec fn letters_of(name: Str) -> [u8] {
  text_search.fold(name).replace("-", " ").word_list().join(" ")
}

// These two are opaque so that the proof of `mentions` needn't go through their cases.
pub spec fn has_known_form(name: [u8], word: [u8]) -> Bool {
  opaque

  name.contains(word)
    or has_respelled(name, word, "s", "", 2)
    or has_respelled(name, word, "oes", "o", 2)
    or has_respelled(name, word, "hes", "h", 2)
    or has_respelled(name, word, "ies", "y", 2)
    or has_respelled(name, word, "ies", "i", 2)
    or has_respelled(name, word, "y", "ies", 2)
    or has_respelled(name, word, "ves", "f", 2)
}

pub spec fn has_search_only_form(name: [u8], word: [u8]) -> Bool {
  opaque

  has_respelled(name, word, "ses", "s", 1)
    or has_respelled(name, word, "xes", "x", 1)
    or has_respelled(name, word, "zes", "z", 1)
    or has_respelled(name, word, "f", "ves", 1)
    or has_respelled(name, word, "fe", "ves", 1)
    or has_respelled(name, word, "ves", "fe", 1)
}

spec fn has_respelled(
  name: [u8],
  word: [u8],
  ending: [u8],
  other: [u8],
  shortest_stem: Size,
) -> Bool {
  word.size >= ending.size + shortest_stem
    and word.ends_with(ending)
    and name.contains(word[..word.size - ending.size] + other)
}

pub proof fn endings_cover_plurals(name: [u8], one: [u8], many: [u8]) {
  require is_plural_of(many, one)
  claim if name.contains(many) { has_known_form(name, one) or has_search_only_form(name, one) }
  claim if name.contains(one) {
    has_known_form(name, many) or has_search_only_form(name, many)
  }
}

// This is English's rule, and owes nothing to the endings that the code tries.
pub spec fn is_plural_of(many: [u8], one: [u8]) -> Bool {
  takes_es = one.ends_with("s")
    or one.ends_with("x")
    or one.ends_with("z")
    or one.ends_with("ch")
    or one.ends_with("sh")
    or one.ends_with("o")
  one.size >= 3
    and (many == one + "s"
      or (takes_es and many == one + "es")
      or (one.ends_with("y") and many == one[..one.size - 1] + "ies")
      or (one.ends_with("f") and many == one[..one.size - 1] + "ves")
      or (one.ends_with("fe") and many == one[..one.size - 2] + "ves"))
}
