// Names and entries for the tests of things to avoid, and the pieces that they're generated from.
import ./avoidance { with_words }
import ./diet { Needs }
import ./food { Diet, Food }
import ./pantry { known_names }

pub fn needs_of(entry: Str) -> Needs { with_words(Needs {}, ["{entry}"]) }

// Generated entries are made of these. No aside is a food, or a part of one's name.
const asides: List<Text> = [
  "", "No", "allergy", "severe", "can't eat", "I'm told", "salak", "EpiPen", "x", "100", "花生",
]

pub const marks: List<Text> = [
  "!",
  ". ",
  " (",
  ")",
  "/",
  ", ",
  "?!",
  ":",
  "'",
  "’s ",
  "“",
  "\"",
  "*",
  "_",
  "&",
  "+",
  " - ",
  "--",
  "—",
  "…",
  "。",
  "\u{200b}",
  "⚠️",
  "🥜",
  " and ",
  " or ",
  " no ",
]

const spaces: List<Text> = [" ", "  ", "-", "\u{a0}"]

pub fn pick(choices: [Text], seed: u16) -> Text { choices[Int(seed) % choices.size] }

pub fn surround(name: Str, seeds: [u16; 4]) -> Text {
  before = pick(asides, seeds[0]) + pick(marks + spaces, seeds[1])
  "{before}{name}{pick(marks + spaces, seeds[2])}{pick(asides, seeds[3])}"
}

pub fn vocabulary() -> List<Text> {
  known_names() + Food.all.map(food => "{food.label}") + Diet.all.map(diet => "{diet.label}")
}
