// Takes an entry under "Anything else to avoid" apart. Each of its words ends up in a name that the
// page knows, or in some wording that it doesn't, unless it's filler.
import unicode
import ./diet { plain, spellings }
import ./food { Diet, Food, rules_out }
import ./pantry { foods_named, known_names }
import ./words { Span, words_in }

// Words that could turn the meaning round, such as "not", "can" and "except", don't belong here.
const filler: List<Text> = [
  "allergic", "allergies", "allergy", "and", "any", "avoid", "avoids", "can't", "cannot", "disease",
  "doesn't", "don't", "eat", "free", "have", "i'm", "intolerance", "intolerant", "no", "or",
  "please", "s", "severe", "severely", "to", "without",
]

const most_words_in_a_name =
  known_names().map(name => name.words().list().size).max() else panic("the pantry is empty")

// Gives "halal", "nuts" and "coconut milk" for "Halal, no nuts or coconut milk!".
pub fn things_named(typed: Str) -> List<Text> {
  text = plain(without_dashes(typed))
  words = words_in(text)
  names = names_among(text, words)
  sure = names.filter(name => name.is_unbroken_in(text))
  rest = words.filter(word => not sure.any(name => name.start <= word.start < name.end))
  (names + wording_among(text, rest)).sorted_by(span => span.start).map(span => span.text)
}

// The kinds of food that a name stands for, or none if the page doesn't know it.
pub fn foods_called(name: Str) -> List<Food>? {
  if name == "lactose" { return [:dairy] }
  if name is "celiac" | "coeliac" { return [:gluten] }
  if Diet.from_name(name) is some(diet) { return Food.all.filter(food => rules_out(diet, food)) }
  if Food.all.first_where(food => spellings(food.label).has(name)) is some(food) { return [food] }
  foods_named(name)
}

// A hyphen joins two words, but a dash parts them, and `plain` would take one for the other.
fn without_dashes(typed: Str) -> Text {
  var text = unicode.words(typed).join(" ")
  for dash in [" -", "- ", "--", "–", "—"] { text = text.replace(dash, "; ") }

  text
}

// The known names, apart from those inside a longer one. Two may overlap, as in "coconut milk
// chocolate". One with punctuation in it doesn't hide its parts, since "soy/milk" may mean either.
fn names_among(text: Str, words: [Span]) -> List<Span> {
  var names = List<Span>(), hidden_until = 0
  for first, word in words {
    for last in reverse first..min(first + most_words_in_a_name, words.size) {
      phrase = words[first..last + 1].map(it => it.text).join(" ")
      name = Span { start: word.start, end: words[last].end, text: phrase }
      if name.end <= hidden_until or foods_called(name.text) is none { continue }
      if name.is_unbroken_in(text) { hidden_until = name.end }
      names.push(name)
    }
  }

  names
}

// Words that stand side by side stay together, as "passion fruit" does. So do the parts of
// "za'atar" and "m&m's", where a letter by itself would be found in nearly any ingredient.
fn wording_among(text: Str, words: [Span]) -> List<Span> {
  terms = joined(text, words, (before, gap) => {
    gap == "'" or (before.size == 1 and gap is "&" | "." | "/")
  })

  joined(text, terms.filter(term => not filler.has(term.text)), (_, gap) => gap == " ")
}

// Runs neighbors together where `joins` says so of the earlier one and the gap that follows it.
fn joined(text: Str, spans: [Span], joins: fn(Str, Str) -> Bool) -> List<Span> {
  var runs = List<Span>()
  for span in spans {
    if edit runs.last() is some(run) and joins(run.text, text[run.end..span.start]) {
      run.text.add(text[run.end..span.end])
      run.end = span.end
    } else {
      runs.push(span)
    }
  }

  runs
}
