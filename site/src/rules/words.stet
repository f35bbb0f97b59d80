// Finds the words in a text, and where each one lies.
import unicode

// A piece of a text: the bytes that it lies between, and what it reads as.
pub data Span { start: Int, end: Int, text: Text }

pub fn Span.is_unbroken_in(self, whole: Str) -> Bool { @text == whole[@start..@end] }

type Sort = letter | picture | punctuation

fn sort_of(character: Char) -> Sort {
  if unicode.category(character) == :other_symbol { return :picture }
  is_letter = unicode.is_word_char(character) and not unicode.is_default_ignorable(character)
  if is_letter { :letter } else { :punctuation }
}

// A picture such as 🥜 is a word by itself, since it may be all that the guest said.
pub fn words_in(text: Str) -> List<Span> {
  claim are_pieces_of(text, result)
  claim are_whole(sorts_of(text), result) and miss_nothing(sorts_of(text), result)

  var words = List<Span>(), start = 0, previous = Sort.punctuation
  spec var sorts: [Sort] = []
  for character in text.chars {
    invariant 0 <= start <= text.size and text.bytes[start..] == _rest
    invariant sorts.size == start and sorts + sorts_of(_rest) == sorts_of(text)
    invariant previous == (sorts.last() else :punctuation)
    invariant previous != :letter or (words.size > 0 and words[words.size - 1].end == start)
    invariant are_pieces_of(text, words)
    invariant are_whole(sorts, words)
    invariant miss_nothing(sorts, words)

    (sort, end) = (sort_of(character), start + character.utf8_size())
    if sort == :letter and previous == :letter {
      edit word = words[words.size - 1]
      word.text.push_char(character)
      word.end = end
    } else if sort != :punctuation {
      words.push(Span { start, end, text: "{character}" })
    }

    (start, previous) = (end, sort)
    spec sorts = sorts + sorts_of_one(character)
  }

  words
}

// For each byte, the sort of character that it belongs to.
spec fn sorts_of(text: Str) -> [Sort] { text.chars.list().flat_map(it => sorts_of_one(it)) }

spec fn sorts_of_one(character: Char) -> [Sort] {
  range_list(0, character.utf8_size()).map(_ => sort_of(character))
}

pub spec fn is_piece_of(text: Str, span: Span) -> Bool {
  0 <= span.start < span.end <= text.size and span.text == text.bytes[span.start..span.end]
}

// Each span reads as the text does there, and they're in order without overlapping.
pub spec fn are_pieces_of(text: Str, spans: [Span]) -> Bool {
  (every span in spans { is_piece_of(text, span) }) and every later, span in spans {
    every earlier in 0..later { spans[earlier].end <= span.start }
  }
}

// Each word is a picture, or else is letters with no other letter on either side.
spec fn are_whole(sorts: [Sort], words: [Span]) -> Bool {
  every word in words {
    is_all(:picture, sorts, word.start, word.end) or is_run_of_letters(sorts, word.start, word.end)
  }
}

spec fn miss_nothing(sorts: [Sort], words: [Span]) -> Bool {
  every at, sort in sorts {
    sort == :punctuation or any word in words { word.start <= at < word.end }
  }
}

spec fn is_all(sort: Sort, sorts: [Sort], start: Int, end: Int) -> Bool {
  0 <= start < end <= sorts.size and every at in start..end { sorts[at] == sort }
}

spec fn is_run_of_letters(sorts: [Sort], start: Int, end: Int) -> Bool {
  is_all(:letter, sorts, start, end)
    and (start == 0 or sorts[start - 1] != :letter)
    and (end == sorts.size or sorts[end] != :letter)
}
