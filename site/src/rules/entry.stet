// Takes an entry under "Anything else to avoid" apart. Each of its words ends up in a name that the
// page knows, or in some wording that it doesn't, unless it's filler.
import text_search
import unicode
import ./food { Diet, Food, rules_out }
import ./pantry { foods_named, known_names }
import ./spelling { plain, spellings }
import ./words { Span, are_pieces_of, is_piece_of, words_in }

// Words that could turn the meaning round, such as "not", "can" and "except", don't belong here.
const filler: List<Text> = [
  "allergic", "allergies", "allergy", "and", "any", "avoid", "avoids", "can't", "cannot", "disease",
  "doesn't", "don't", "eat", "free", "have", "i'm", "intolerance", "intolerant", "no", "or",
  "please", "s", "severe", "severely", "to", "without",
]

const most_words_in_a_name =
  known_names().map(name => name.words().list().size).max() else panic("the pantry is empty")

// The ways to spell each kind of food.
const labels = Food.all.map(food => spellings(food.label))

// Gives "halal", "nuts" and "coconut milk" for "Halal, no nuts or coconut milk!".
pub fn things_named(typed: Str) -> List<Text> {
  // A known name counts, whatever is typed around it.
  claim every name: Text {
    if holds_name(typed, name) { result.has(name) }
  }

  // No word is dropped, unless it's filler.
  claim every word in words_in(tidied(typed)) {
    is_within_one_of(result, tidied(typed), word) or is_within_one_of(filler, tidied(typed), word)
  }

  text = tidied(typed)
  words = words_in(text)
  names = names_among(text, words)
  prove every name: Text {
    if holds_name(typed, name) {
      any span in names { span.text == name }
    }
  }

  sure = names.filter(name => name.is_unbroken_in(text))
  rest =
    words.filter(word => not sure.any(name => name.start <= word.start and word.end <= name.end))
  (names + wording_among(text, rest)).sorted_by(span => span.start).map(span => span.text)
}

// The entry has a known name as whole words, which aren't just a part of a longer one. A test
// checks that no name has more than three words.
pub spec fn holds_name(typed: Str, name: Str) -> Bool {
  text = tidied(typed)
  words = words_in(text)
  foods_called(name) is not none and any first, _ in words {
    any last in first..min(first + 3, words.size) {
      name == phrase_of(words, first, last) and not is_in_longer_name(text, words, first, last)
    }
  }
}

spec fn phrase_of(words: [Span], first: Int, last: Int) -> [u8] {
  require 0 <= first <= last < words.size

  words[first..last + 1].map(it => it.text).join(" ")
}

spec fn is_in_longer_name(text: Str, words: [Span], first: Int, last: Int) -> Bool {
  any from in 0..=first {
    any to in last..words.size {
      to - from > last - first and is_unbroken_name(text, words, from, to)
    }
  }
}

// These words make a known name, and have only single spaces between them.
spec fn is_unbroken_name(text: Str, words: [Span], first: Int, last: Int) -> Bool {
  0 <= first <= last < words.size
    and is_known(phrase_of(words, first, last))
    and appears_at(text, phrase_of(words, first, last), words[first].start)
}

// One of the phrases stands in the text where this word does, and takes in all of it.
spec fn is_within_one_of(phrases: [Text], text: Str, word: Span) -> Bool {
  any span: Span {
    is_piece_of(text, span) and covers(span, word) and phrases.has(span.text)
  }
}

spec fn covers(span: Span, word: Span) -> Bool { span.start <= word.start and word.end <= span.end }

spec fn is_known(phrase: [u8]) -> Bool {
  any name: Text { name == phrase and foods_called(name) is not none }
}

spec fn is_accounted_for(text: Str, words: [Span], names: [Span], first: Int, last: Int) -> Bool {
  if 0 <= first <= last < words.size and is_known(phrase_of(words, first, last)) {
    is_in_longer_name(text, words, first, last)
      or any name in names { name.text == phrase_of(words, first, last) }
  }
}

// The kinds of food that a name stands for, or none if the page doesn't know it.
pub fn foods_called(name: Str) -> List<Food>? {
  if name == "lactose" { return [:dairy] }
  if name is "celiac" | "coeliac" { return [:gluten] }
  if Diet.from_name(name) is some(diet) { return Food.all.filter(food => rules_out(diet, food)) }
  if Food.all.first_where(food => labels[Int(food)].has(name)) is some(food) { return [food] }
  foods_named(name)
}

pub fn is_a_diet(word: Str) -> Bool {
  Diet.from_name(word) is not none or word is "celiac" | "coeliac"
}

// A diet, gluten or dairy counts only by the kinds that it ticks, since an ingredient with that
// word in its name is likely to be the safe sort, such as "vegan butter" or "gluten-free flour".
pub fn is_looked_for(word: Str) -> Bool {
  claim result
    == (word is not "omnivore" | "pescatarian" | "vegetarian" | "vegan"
      and word is not "gluten" | "dairy" | "lactose" | "celiac" | "coeliac")

  not is_a_diet(word) and word is not "gluten" | "dairy" | "lactose"
}

// A hyphen or a space joins two words, but a dash or a line break parts them, and `plain` would
// take one for the other. Folding turns every other hyphen into "-".
fn tidied(typed: Str) -> Text {
  parted = typed.chars.list().map(it => if is_dash_or_break(it) { "; " } else { "{it}" }).join("")
  var text = text_search.fold(unicode.words(parted).join(" "))
  for dash in [" -", "- ", "--"] { text = text.replace(dash, "; ") }

  plain(text)
}

// These are the figure, en and em dashes, and the minus sign.
fn is_dash_or_break(character: Char) -> Bool {
  character is '\u{2012}'..='\u{2014}' | '\u{2212}'
    or unicode.category(character) is :control | :line_separator | :paragraph_separator
}

// The known names, apart from those inside a longer one. Two may overlap, as in "coconut milk
// chocolate". One with punctuation in it doesn't hide its parts, since "soy/milk" may mean either.
fn names_among(text: Str, words: [Span]) -> List<Span> {
  proved require are_pieces_of(text, words)
  claim every name in result { 0 <= name.start < name.end <= text.size }
  claim every first, _ in words {
    every last in first..first + 3 { is_accounted_for(text, words, result, first, last) }
  }

  var names = List<Span>(), hidden_until = 0

  // The first and last words of the name that's hiding its parts.
  spec var from = 0
  spec var to = 0
  for first, word in words {
    for last in reverse first..min(first + most_words_in_a_name, words.size) {
      invariant hidden_until == 0
        or ((from < first or (from == first and last <= to))
          and is_unbroken_name(text, words, from, to)
          and hidden_until == words[to].end)

      // Each longer name that begins at this word has been found, or is inside another.
      invariant every j in last..first + 3 { is_accounted_for(text, words, names, first, j) }

      phrase = words[first..last + 1].map(it => it.text).join(" ")
      name = Span { start: word.start, end: words[last].end, text: phrase }
      if name.end <= hidden_until or foods_called(name.text) is none { continue }
      if name.is_unbroken_in(text) {
        hidden_until = name.end
        spec from = first
        spec to = last
      }

      names.push(name)
    }
  }

  names
}

// Words that stand side by side stay together, as "passion fruit" does. So do the parts of
// "za'atar" and "m&m's", where a letter by itself would be found in nearly any ingredient.
fn wording_among(text: Str, words: [Span]) -> List<Span> {
  proved require are_pieces_of(text, words)
  claim are_pieces_of(text, result)
  claim every word in words {
    (any span in result { covers(span, word) }) or is_within_one_of(filler, text, word)
  }

  terms = joined(text, words, (before, gap) => {
    gap == "'" or (before.size == 1 and gap is "&" | "." | "/")
  })

  joined(text, terms.filter(term => not filler.has(term.text)), (_, gap) => gap == " ")
}

// Runs neighbors together where `joins` says so of the earlier one and the gap that follows it.
fn joined(text: Str, spans: [Span], joins: fn(Str, Str) -> Bool) -> List<Span> {
  proved require are_pieces_of(text, spans)
  claim are_pieces_of(text, result)
  claim every span in spans {
    any run in result { covers(run, span) }
  }

  var runs = List<Span>()
  for span in spans {
    if edit runs.last() is some(run) and joins(run.text, text[run.end..span.start]) {
      run.text.add(text[run.end..span.end])
      run.end = span.end
    } else {
      runs.push(span)
    }
  }

  runs
}
