// The ways to write one name: with or without capitals and accents, and in the singular or plural.
import text_search

// A name without its capitals, accents, hyphens or spare spaces.
pub fn plain(name: Str) -> Text {
  claim result == letters_of(name)

  text_search.fold(name).replace("-", " ").words().list().join(" ")
}

const endings: List<(Text, Text)> = [
  ("s", ""), ("oes", "o"), ("hes", "h"), ("ies", "y"), ("ies", "i"), ("y", "ies"), ("ves", "f"),
]

// A word in its plain form, and then what its singular or plural might be.
pub fn spellings(word: Str) -> List<Text> {
  claim result.size > 0 and result[0] == plain(word)
  claim every name: Text {
    (any form in result { name.contains(form) }) == has_a_form_of(name, letters_of(word))
  }

  typed = plain(word)
  var found: List<Text> = [typed]
  for (ending, other) in endings {
    if typed.strip_suffix(ending) is some(stem) and stem.size >= 2 { found.push("{stem}{other}") }
  }

  prove every name: Text {
    (any form in found { name.contains(form) }) == has_a_form_of(name, letters_of(word))
  } by {
    unfold has_a_form_of(name, letters_of(word))
  }

  found
}

pub fn is_same_name(a: Str, b: Str) -> Bool {
  spellings(a).has(plain(b)) or spellings(b).has(plain(a))
}

// These finish the regular plurals. They're only looked for, and don't make a name a known one.
const rarer_endings: List<(Text, Text)> = [
  ("ses", "s"), ("xes", "x"), ("zes", "z"), ("f", "ves"), ("fe", "ves"), ("ves", "fe"),
]

pub fn has_rarer_form(name: Str, word: Str) -> Bool {
  claim result == has_a_rarer_form_of(name, word)

  rarer_endings.any(((ending, other)) => {
    word.strip_suffix(ending) is some(stem) and stem.size > 0 and name.contains("{stem}{other}")
  })
}

pub spec fn letters_of(name: Str) -> [u8] {
  text_search.fold(name).replace("-", " ").word_list().join(" ")
}

// This is opaque so that the proof of `mentions` needn't go through its cases.
pub spec fn has_a_form_of(name: [u8], word: [u8]) -> Bool {
  opaque

  name.contains(word)
    or has_respelled(name, word, "s", "")
    or has_respelled(name, word, "oes", "o")
    or has_respelled(name, word, "hes", "h")
    or has_respelled(name, word, "ies", "y")
    or has_respelled(name, word, "ies", "i")
    or has_respelled(name, word, "y", "ies")
    or has_respelled(name, word, "ves", "f")
}

spec fn has_respelled(name: [u8], word: [u8], ending: [u8], other: [u8]) -> Bool {
  word.size >= ending.size + 2
    and word.ends_with(ending)
    and name.contains(word[..word.size - ending.size] + other)
}

pub spec fn has_a_rarer_form_of(name: [u8], word: [u8]) -> Bool {
  has_with_ending(name, word, "ses", "s")
    or has_with_ending(name, word, "xes", "x")
    or has_with_ending(name, word, "zes", "z")
    or has_with_ending(name, word, "f", "ves")
    or has_with_ending(name, word, "fe", "ves")
    or has_with_ending(name, word, "ves", "fe")
}

spec fn has_with_ending(name: [u8], word: [u8], ending: [u8], other: [u8]) -> Bool {
  word.size > ending.size
    and word.ends_with(ending)
    and name.contains(word[..word.size - ending.size] + other)
}

pub proof fn endings_cover_plurals(name: [u8], one: [u8], many: [u8]) {
  require is_plural_of(many, one)
  claim if name.contains(many) { has_a_form_of(name, one) or has_a_rarer_form_of(name, one) }
  claim if name.contains(one) { has_a_form_of(name, many) or has_a_rarer_form_of(name, many) }
}

// This is English's rule, and owes nothing to the endings that the code tries.
pub spec fn is_plural_of(many: [u8], one: [u8]) -> Bool {
  takes_es = one.ends_with("s")
    or one.ends_with("x")
    or one.ends_with("z")
    or one.ends_with("ch")
    or one.ends_with("sh")
    or one.ends_with("o")
  one.size >= 3
    and (many == one + "s"
      or (takes_es and many == one + "es")
      or (one.ends_with("y") and many == one[..one.size - 1] + "ies")
      or (one.ends_with("f") and many == one[..one.size - 1] + "ves")
      or (one.ends_with("fe") and many == one[..one.size - 2] + "ves"))
}
